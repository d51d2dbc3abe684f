import unchecked { Run, Step, Trace, analyze }
import ./helpers { assertion, report_on, run, set_up, suite }

fn constant_steps(steps: List<Step>) -> List<Size> {
  report_on(steps).constant_assertions.map(found => found.step)
}

test "an assertion that reads nothing, or only what the test made up, is constant" {
  expect constant_steps([
    set_up("five", writes: "x"),
    set_up("six", reads: "x", writes: "y"),
    run("program", reads: "y", writes: "z"),
    assertion(""),
    assertion("x y"),
    assertion("y z"),
  ]) == [3, 4]
}

test "a constant of the program isn't a test constant" {
  expect constant_steps([run("return 5", writes: "x"), assertion("x")]) == []
}

test "an assertion of the program can be both checked and constant" {
  guard = Step { statement: "guard", reads: ["n"], is_assertion: true }
  expect analyze([Trace { name: "t", steps: [set_up("one", writes: "n"), guard] }]).summary() == """
    Checked 1 of the 1 statement that ran.

    Assertions that depend only on test constants:
      guard (step 1 of "t")
    """
}

test "a trace that marks no test code is all program, and has no test constants" {
  unmarked = Step { statement: "assert n", reads: ["n"], is_assertion: true }
  expect report_on([run("n = 1", writes: "n"), unmarked]).summary()
    == "Checked 2 of the 2 statements that ran."
}

test "a test that overwrites the program's answer checks only itself" {
  expect constant_steps([run("answer", writes: "x"), set_up("oops", writes: "x"), assertion("x")])
    == [2]
}

test "a branch makes an assertion depend on whatever decided it" {
  rest: List<Step> = [set_up("if", reads: "x"), assertion("", branch: 1)]
  expect constant_steps([run("program", writes: "x")] + rest) == []
  expect constant_steps([set_up("test", writes: "x")] + rest) == [2]
}

test "a value from before the trace isn't known to be constant" {
  expect constant_steps([set_up("copy", reads: "fixture", writes: "x"), assertion("x")]) == []
}

test "an assertion that runs twice is listed once, and only if both runs are constant" {
  start: List<Step> = [set_up("zero", writes: "sum"), assertion("sum")]
  expect constant_steps(start + [assertion("sum")]) == [1]
  expect constant_steps(start + [run("add", reads: "sum", writes: "sum"), assertion("sum")]) == []
}

test "each test is judged on its own" {
  report = analyze(suite([
    [run("program", writes: "x"), assertion("x")],
    [set_up("test", writes: "x"), assertion("x")],
  ]))

  expect report.constant_assertions == [Run { trace: 1, step: 1, statement: "assert x" }]
}
