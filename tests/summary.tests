import json
import unchecked { Settings, Step, Trace, analyze }
import ./helpers { assertion, report_on, run, suite }
import ./mixes { each_mix }
import ./model

test "a summary leaves out the sections that are empty" {
  expect report_on([]).summary() == "Checked 0 of the 0 statements that ran."
  expect report_on([run("a", writes: "x"), assertion("x")]).summary()
    == "Checked 1 of the 1 statement that ran."
}

test "a summary has a line for each finding" {
  expect report_on([run("a", writes: "x"), run("b"), assertion("")]).summary() == """
    Checked 0 of the 2 statements that ran.

    Ran but never checked:
      a
      b (leaves nothing to check, first run in "test 0")

    Assertions that depend only on test constants:
      assert  (step 2 of "test 0")

    Values to check next:
      x at the end of "test 0" would cover 1 more
    """
}

test "each line of a summary names the test that it's about" {
  report = analyze([
    Trace { name: "thorough", steps: [run("a", writes: "x"), assertion("x")] },
    Trace { name: "hasty", steps: [run("b", writes: "y"), assertion("")] },
    Trace {
      name: "hopeful",
      steps: [assertion(""), run("c", writes: "z"), run("d", reads: "z", writes: "z")],
    },
  ])

  expect report.summary() == """
    Checked 1 of the 4 statements that ran.

    Ran but never checked:
      b
      c
      d

    Assertions that depend only on test constants:
      assert  (step 1 of "hasty")
      assert  (step 0 of "hopeful")

    Values to check next:
      z at the end of "hopeful" would cover 2 more
      y at the end of "hasty" would cover 1 more
    """
}

test "tests that share a name are told apart by their positions" {
  k = Step { statement: "k", is_assertion: true, is_test_code: true }
  report = analyze([
    Trace { name: "t", steps: [run("a", writes: "x")] },
    Trace { name: "u", steps: [run("b", writes: "x")] },
    Trace {
      name: "t",
      steps: [run("c", writes: "x"), run("d"), run("e", writes: "y"), assertion("y"), k],
    },
  ])

  expect report.summary() == """
    Checked 1 of the 5 statements that ran.

    Ran but never checked:
      a
      b
      c
      d (leaves nothing to check, first run in "t" #2)

    Assertions that depend only on test constants:
      k (step 4 of "t" #2)

    Values to check next:
      x at the end of "t" #0 would cover 1 more
      x at the end of "u" would cover 1 more
      x at the end of "t" #2 would cover 1 more
    """
}

test "only exactly the same name adds a position to a label, and a label isn't escaped" {
  names: List<Text> = ["t", "T", "t ", "t", "", "a\nb"]
  expect analyze(names.map(name => Trace { name, steps: [] })).test_labels()
    == [`"t" #0`, `"T"`, `"t "`, `"t" #3`, `""`, "\"a\nb\""]
}

test "a hidden value is mentioned before a quarantined test" {
  traces: List<Trace> = [
    Trace { name: "t", steps: [run("a", writes: "_h")] },
    Trace {
      name: "t",
      steps: [run("a", writes: "x"), run("b", writes: "y")],
      is_quarantined: true,
    },
  ]

  expect analyze(traces, Settings { hidden: ["_*"] }).summary() == """
    Checked 0 of the 2 statements that ran.

    Ran but never checked:
      a (reaches only hidden values, such as _h in "t" #0)
      b (reaches only quarantined tests, such as "t" #1)
    """
}

test "a line break or a control character in a name is shown as an escape" {
  steps: List<Step> = [
    Step { statement: "total = (a +\n  b)", writes: ["row\r1"] },
    Step { statement: "assert (\n  true)", is_assertion: true, is_test_code: true },
  ]

  expect analyze([Trace { name: "wipes \u{1b}[2J", steps }]).summary().lines()[3..] == [
    `  total = (a +\u{a}  b)`,
    "",
    "Assertions that depend only on test constants:",
    `  assert (\u{a}  true) (step 1 of "wipes \u{1b}[2J")`,
    "",
    "Values to check next:",
    `  row\u{d}1 at the end of "wipes \u{1b}[2J" would cover 1 more`,
  ]
}

test "a summary counts what's excused, gives reasons and lists the unused patterns" {
  steps: List<Step> = [
    run("a", writes: "x"),
    run("b", writes: "x"),
    run("c", "x", "_m"),
    run("log", "x", "out"),
  ]
  settings = json.decode<Settings>(`{"hidden": ["_*", "tmp*"], "excused": ["dbg*", "log"]}`)
  expect analyze([Trace { name: "t", steps }], settings).summary() == """
    Checked 0 of the 4 statements that ran, and excused 1.

    Ran but never checked:
      a (leaves nothing to check, first run in "t")
      b
      c (reaches only hidden values, such as _m in "t")

    Values to check next:
      out at the end of "t" would cover 1 more

    Unused patterns:
      hidden: tmp*
      excused: dbg*
    """
}

test "a reason's line names its run's test" {
  traces = suite([[run("a")], [run("a", writes: "_h")], [run("b")], [run("b")]])
  expect analyze(traces, Settings { hidden: ["_*"] }).summary().lines()[3..] == [
    `  a (reaches only hidden values, such as _h in "test 1")`,
    `  b (leaves nothing to check, first run in "test 2")`,
  ]
}

test "reasons and patterns are escaped too" {
  steps: List<Step> = [Step { statement: "a\t", writes: ["_\n"] }, run("b\r")]
  settings = Settings { hidden: ["_*", "x\ny"], excused: ["\u{1b}*"] }
  expect analyze([Trace { name: "t\n", steps }], settings).summary().lines()[3..] == [
    `  a\u{9} (reaches only hidden values, such as _\u{a} in "t\u{a}")`,
    `  b\u{d} (leaves nothing to check, first run in "t\u{a}")`,
    "",
    "Unused patterns:",
    `  hidden: x\u{a}y`,
    `  excused: \u{1b}*`,
  ]
}

test "no assertion, in any test, could check what's said to leave nothing" (seed: u64) {
  report = each_mix(seed)
  summary = report.summary()
  var traces = report.traces
  for edit trace in traces {
    trace.is_quarantined = false
    trace.steps.push(assertion(model.written([trace]).join(" ")))
  }

  checkable = analyze(traces).checked
  for statement in report.unchecked {
    expect summary.contains("  {statement} (leaves nothing") == not checkable.has(statement)
  }
}

test "the first line writes its numbers in plain digits" {
  steps = List.filled_by(1200, at => run("s{at}", "x", "x"))
    + [assertion("x")]
    + List.filled_by(1100, at => run("log{at}"))
  expect report_on(steps, Settings { excused: ["log*"] }).summary()
    == "Checked 1200 of the 2300 statements that ran, and excused 1100."
}

test "every number in a summary is in plain digits" {
  size = each(999, 1000, 1234)
  steps = List.filled_by(size, at => run("checked{at}", "x", "x"))
    + List.filled_by(size, at => run("unchecked{at}", "y", "y"))
    + List.filled_by(size, at => run("log{at}"))
    + [assertion("x"), assertion("")]
  traces = List.filled(size, Trace { name: "t", steps: [] }) + [Trace { name: "t", steps }]
  summary = analyze(traces, Settings { excused: ["log*"] }).summary()
  expect summary.lines().filter(line => line.starts_with("Checked") or line.contains(`"t"`)) == [
    "Checked {size} of the {3 * size} statements that ran, and excused {size}.",
    "  assert  (step {3 * size + 1} of \"t\" #{size})",
    "  y at the end of \"t\" #{size} would cover {size} more",
  ]
}
