import unchecked { Run, Step, analyze }
import ./helpers { assertion, report_on, run, set_up, suite }

test "a chain follows values and branches, through test code too" {
  report = report_on([
    run("flag", writes: "flag"),
    run("noise", writes: "noise"),
    run("if", reads: "flag"),
    run("then", writes: "x", branch: 2),
    set_up("keep", reads: "x", writes: "y"),
    assertion("y"),
  ])

  chain = report.chain("flag") else panic("flag is checked")
  expect chain.map(link => link.step) == [0, 2, 3, 4, 5]
  expect chain.map(link => link.statement) == ["flag", "if", "then", "keep", "assert y"]
  expect report.chain(each("noise", "keep", "never ran")) is none
}

test "a chain is the shortest in any test, and the earliest of those" {
  long: List<Step> = [run("a", writes: "x"), run("b", reads: "x", writes: "y"), assertion("y")]
  short = long + [assertion("x")]
  expect analyze(suite([long, short, short])).chain("a")
    == [Run { trace: 1, step: 0, statement: "a" }, Run { trace: 1, step: 3, statement: "assert x" }]
}

test "of a statement's runs in one test, the nearest starts the chain, and the earliest of those" {
  report = report_on([
    run("a", writes: "far"),
    run("b", reads: "far", writes: "x"),
    run("a", writes: "y"),
    run("a", writes: "z"),
    assertion("z"),
    assertion("x y"),
  ])

  expect report.chain("a")?.map(link => link.step) == [2, 5]
}

test "an earlier test wins a tie, even if its run is at a later step" {
  steps: List<Step> = [run("a", writes: "x"), assertion("x")]
  expect analyze(suite([[run("wait")] + steps, steps])).chain("a")
    == [Run { trace: 0, step: 1, statement: "a" }, Run { trace: 0, step: 2, statement: "assert x" }]
}

test "an assertion in the program is its own chain" {
  report = report_on([Step { statement: "inline", is_assertion: true }])
  expect report.chain("inline") == [Run { trace: 0, step: 0, statement: "inline" }]
}
