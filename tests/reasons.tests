import unchecked { ReasonKind, Report, Settings, analyze }
import ./helpers { assertion, report_on, run, set_up, suite }
import ./mixes { each_mix }

const no_privates = Settings { hidden: ["_*"] }

// Gives a statement's reason, with its run's test and step.
fn why(report: Report, statement: Str) -> (ReasonKind, Size, Size)? {
  reason = try report.reason(statement)
  (reason.kind, reason.run.trace, reason.run.step)
}

test "a value that isn't hidden comes before a later one that is" {
  report = report_on(
    [run("a", writes: "tmp.x"), run("b", "tmp.x", "out"), run("c", "out", "tmp.y")],
    Settings { hidden: ["tmp.*"] },
  )
  expect why(report, "a") == (:assertable("out"), 0, 0)
  expect why(report, "c") == (:hidden("tmp.y"), 0, 2)
}

test "a reason names its step's first location of the right kind" {
  step = run("a", writes: "_p q r")
  expect why(report_on([step], no_privates), "a") == (:assertable("q"), 0, 0)
  expect why(report_on([step], Settings { hidden: ["*"] }), "a") == (:hidden("_p"), 0, 0)
}

test "a reason names the latest write, even if an earlier step leads to it" {
  report = report_on([
    run("a", writes: "x"),
    run("b", "x", "y"),
    run("c", "x", "z"),
    run("d", "y", "last"),
  ])
  expect why(report, "a") == (:assertable("last"), 0, 0)
}

test "the best reason of any test is given, at the first run for which it holds" {
  traces = suite([
    [run("a", writes: "x"), run("b", writes: "x")],
    [run("a", writes: "_h"), run("a", writes: "_h")],
    [run("a"), run("c", writes: "z", branch: 0)],
  ])

  expect why(analyze(traces[..1], no_privates), "a") == (:lost, 0, 0)
  expect why(analyze(traces[..2], no_privates), "a") == (:hidden("_h"), 1, 1)
  expect why(analyze(traces, no_privates), "a") == (:assertable("z"), 2, 0)
}

test "a run as test code gives no reason" {
  expect why(report_on([set_up("a", writes: "x"), run("a")]), "a") == (:lost, 0, 1)
}

test "a quarantined test's values give no reason, though its run may be a lost statement's first" {
  var traces = suite([
    [run("a", writes: "x"), run("b", writes: "y"), run("c", writes: "_h")],
    [run("a", writes: "z"), run("b", writes: "_h"), run("c")],
  ])

  traces[0].is_quarantined = true
  report = analyze(traces, no_privates)
  expect why(report, "a") == (:assertable("z"), 1, 0)
  expect why(report, "b") == (:hidden("_h"), 1, 1)
  expect why(report, "c") == (:lost, 0, 2)
}

test "only an unchecked statement has a reason" {
  report = report_on(
    [run("log1", writes: "l"), run("a", writes: "x"), set_up("b", writes: "y"), assertion("x")],
    Settings { excused: ["log*"] },
  )
  expect report.reason(each("log1", "a", "b", "never ran", "")) is none
}

test "just the suggested statements are assertable, and a reason's location checks it" (seed: u64) {
  report = each_mix(seed, max_steps: 40)
  suggested = report.suggestions().flat_map(each => each.covers)
  for statement in report.unchecked {
    reason = report.reason(statement) else panic("an unchecked statement has a reason")
    expect (reason.kind is :assertable(_)) == suggested.has(statement)
    if reason.kind is :assertable(location) | :hidden(location) {
      var traces = report.traces
      traces[reason.run.trace].steps.push(assertion(location))
      expect analyze(traces).checked.has(statement)
    }
  }
}
