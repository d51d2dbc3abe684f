import unchecked { Settings, Step, analyze }
import ./helpers { advice, assertion, report_on, run, set_up }
import ./mixes { each_mix }
import ./model

const no_logs = Settings { excused: ["log*"] }

test "no suggestion lists or counts an excused statement" {
  steps: List<Step> = [
    run("log1", writes: "l"),
    run("log2", "l", "l"),
    run("a", writes: "x"),
    run("b", "x", "y"),
    run("log3", "l x", "l"),
  ]

  expect advice(steps) == ["l: log1 log2 a log3", "y: b"]
  expect advice(steps, no_logs) == ["y: a b"]

  report = report_on(steps, no_logs)
  expect report.excused == ["log1", "log2", "log3"] and report.unchecked == ["a", "b"]
}

test "a checked statement stays checked, even if it matches" {
  settings = Settings { hidden: ["x", "*", "z"], excused: ["log*", "log*"] }
  report = report_on([run("a", writes: "x"), run("log1", "x", "y"), assertion("y")], settings)
  expect report.checked == ["a", "log1"] and report.excused == []
  expect (report.chain("a") else []).map(each => each.step) == [0, 1, 2]
}

test "an excused statement is listed once, and test code isn't listed" {
  expect report_on([run("log2"), set_up("log3"), run("log1"), run("log2")], no_logs).excused
    == ["log2", "log1"]
}

test "settings change no checked statement, chain or constant assertion" (seed: u64) {
  report = each_mix(seed)
  plain = analyze(report.traces)
  expect report.checked == plain.checked
  expect report.constant_assertions == plain.constant_assertions
  for statement in model.executed(plain.traces) {
    expect report.chain(statement) == plain.chain(statement)
  }
}
