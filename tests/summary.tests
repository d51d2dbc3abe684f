import unchecked { Step, Trace, analyze }
import ./helpers { assertion, report_on, run }

test "a summary leaves out the sections that are empty" {
  expect report_on([]).summary() == "Checked 0 of the 0 statements that ran."
  expect report_on([run("a", writes: "x"), assertion("x")]).summary()
    == "Checked 1 of the 1 statement that ran."
}

test "a summary has a line for each finding" {
  expect report_on([run("a", writes: "x"), run("b"), assertion("")]).summary() == """
    Checked 0 of the 2 statements that ran.

    Ran but never checked:
      a
      b

    Assertions that depend only on test constants:
      assert  (step 2 of "test 0")

    Values to check next:
      x at the end of "test 0" would cover 1 more
    """
}

test "each line of a summary names the test that it's about" {
  report = analyze([
    Trace { name: "thorough", steps: [run("a", writes: "x"), assertion("x")] },
    Trace { name: "hasty", steps: [run("b", writes: "y"), assertion("")] },
    Trace {
      name: "hopeful",
      steps: [assertion(""), run("c", writes: "z"), run("d", reads: "z", writes: "z")],
    },
  ])

  expect report.summary() == """
    Checked 1 of the 4 statements that ran.

    Ran but never checked:
      b
      c
      d

    Assertions that depend only on test constants:
      assert  (step 1 of "hasty")
      assert  (step 0 of "hopeful")

    Values to check next:
      z at the end of "hopeful" would cover 2 more
      y at the end of "hasty" would cover 1 more
    """
}

test "a line break or a control character in a name is shown as an escape" {
  steps: List<Step> = [
    Step { statement: "total = (a +\n  b)", writes: ["row\r1"] },
    Step { statement: "assert (\n  true)", is_assertion: true, is_test_code: true },
  ]

  expect analyze([Trace { name: "wipes \u{1b}[2J", steps }]).summary().lines()[3..] == [
    `  total = (a +\u{a}  b)`,
    "",
    "Assertions that depend only on test constants:",
    `  assert (\u{a}  true) (step 1 of "wipes \u{1b}[2J")`,
    "",
    "Values to check next:",
    `  row\u{d}1 at the end of "wipes \u{1b}[2J" would cover 1 more`,
  ]
}
