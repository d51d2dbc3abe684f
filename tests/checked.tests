import unchecked { BadBranch, Step, Trace, analyze }
import ./helpers { assertion, report_on, run, set_up, suite }

test "a statement is checked if its value reaches an assertion" {
  report = report_on([
    run("price", writes: "price"),
    run("log", reads: "price", writes: "log"),
    run("total", reads: "price", writes: "total"),
    assertion("total"),
    run("afterward", reads: "total", writes: "total"),
  ])

  expect report.checked == ["price", "total"]
  expect report.unchecked == ["log", "afterward"]
}

test "a value that's overwritten before it's read isn't checked" {
  report = report_on([run("first", writes: "x"), run("second", writes: "x"), assertion("x")])
  expect report.checked == ["second"] and report.unchecked == ["first"]
}

test "a branch is checked with what it governed, and not the other way around" {
  report = report_on([
    run("flag", writes: "flag"),
    run("outer if", reads: "flag"),
    run("inner if", branch: 1),
    run("used", writes: "x", branch: 2),
    run("unused", writes: "y", branch: 2),
    assertion("x"),
  ])

  expect report.checked == ["flag", "outer if", "inner if", "used"]
  expect report.unchecked == ["unused"]
}

test "a branch that governs no step isn't checked, whatever it skipped" {
  steps: List<Step> = [run("x = 1", writes: "x"), run("if c", reads: "c"), assertion("x")]
  report = analyze([Trace { name: "t", steps }])
  expect report.checked == ["x = 1"]
  expect report.summary() == """
    Checked 1 of the 2 statements that ran.

    Ran but never checked:
      if c (leaves nothing to check, first run in "t")
    """
}

test "one checked run of a statement is enough, but doesn't check what fed its other runs" {
  report = report_on([
    run("a", writes: "in"),
    run("double", reads: "in", writes: "out"),
    run("b", writes: "in"),
    run("double", reads: "in", writes: "out"),
    assertion("out"),
  ])

  expect report.checked == ["double", "b"] and report.unchecked == ["a"]
}

test "test code carries influence, but isn't counted" {
  report = report_on([
    run("make", writes: "x"),
    set_up("copy", reads: "x", writes: "y"),
    set_up("unused", writes: "z"),
    assertion("y"),
  ])

  expect report.checked == ["make"] and report.unchecked == []
}

test "any test can check a statement, but no value passes from one test to another" {
  report = analyze(suite([
    [run("shared", writes: "x"), run("alone", writes: "y")],
    [run("shared", writes: "x"), assertion("x y")],
  ]))

  expect report.checked == ["shared"] and report.unchecked == ["alone"]
}

test "with no assertions nothing is checked, and with no steps nothing ran" {
  expect report_on([run("a", writes: "x")]).unchecked == ["a"]
  for report in [analyze([]), report_on([])] {
    expect report.checked == [] and report.unchecked == []
  }
}

test "a branch has to be an earlier step" {
  branch = each(-1, 1, 2, Int.min_value(), Int.max_value())
  traces = suite([[], [run("a"), run("b", branch: branch), run("c")]])
  expect analyze(traces) fails BadBranch { trace: 1, step: 1, .. }
  expect "{BadBranch { trace: 1, step: 2, branch: 3 }}"
    == "step 2 of trace 1 has the branch 3, which isn't an earlier step"
}

test "a refusal names the first bad branch" {
  bad: List<Step> = [run("a"), run("b", branch: 0), run("c", branch: 7), run("d", branch: 8)]
  expect analyze(suite([[], bad, bad])) fails BadBranch { trace: 1, step: 2, branch: 7 }
}
