// Runs long traces through the package, in the shapes that would make a plain search quadratic.

import unchecked { Reason, Report, Run, Settings, Step, Trace }
import ./steps { update }

const length = 1_000_000

// One value passes through 10,000 statements, again and again.
fn history(size: Size) -> List<Step> { List.filled_by(size, at => update("s{at % 10_000}", "x")) }

fn analyze_one(take steps: List<Step>) -> Report {
  unchecked.analyze([Trace { name: "large", steps }])
}

fn is_long_chain_followed() -> Bool {
  var steps: List<Step> = [update("first", "x")]
  steps.append(history(length))
  steps.push(Step { statement: "assert", reads: ["x"], is_assertion: true, is_test_code: true })
  report = analyze_one(steps)
  report.checked.size == 10_001 and report.chain("first")?.size == length + 2
}

// 100,000 leftovers share one long history, and each of 1,000 statements adds a little to it.
fn is_shared_history_counted() -> Bool {
  var steps = history(length)
  for at in 0..100_000 {
    steps.push(Step { statement: "store{at % 1000}", reads: ["x"], writes: ["items[{at}]"] })
  }

  suggestions = analyze_one(steps).suggestions()
  suggestions.size == 1000
    and suggestions[0].location == "items[99999]"
    and suggestions[0].covers.size == 10_001
    and suggestions[1..].all(each => each.covers.size == 1)
}

fn are_separate_values_suggested() -> Bool {
  analyze_one(List.filled_by(100_000, at => update("s{at}", "v{at}"))).suggestions().size == 100_000
}

// Each of 5,000 tests runs 100 statements that they all share, and 100 of its own.
fn is_large_suite_covered() -> Bool {
  traces = List.filled_by(5000, index => {
    steps = List.filled_by(200, at => update(if at < 100 { "s{at}" } else { "s{index}.{at}" }, "x"))
    Trace { name: "test {index}", steps }
  })

  suggestions = unchecked.analyze(traces).suggestions()
  suggestions.size == 5000 and suggestions.sum(each => each.covers.size) == 500_100
}

// 970,000 hidden values follow a history of 30,000 statements, and each of those is asked about.
fn are_reasons_quick() -> Bool {
  var steps = List.filled_by(30_000, at => update("s{at}", "x"))
  for at in 0..970_000 {
    steps.push(Step { statement: "fill", reads: ["x"], writes: ["o{at}"] })
  }

  start = Clock.monotonic()
  report = unchecked.analyze([Trace { name: "large", steps }], Settings { hidden: ["o*"] })
  summary = report.summary()
  reasons = report.unchecked.filter_map(statement => report.reason(statement))
  Clock.monotonic() - start < 10s
    and summary.ends_with("next:\n  x at the end of \"large\" would cover 30000 more")
    and reasons.size == 30_001
    and reasons[..30_000].all(reason => reason.kind == :assertable("x"))
    and reasons[30_000]
      == Reason { kind: :hidden("o0"), run: Run { trace: 0, step: 30_000, statement: "fill" } }
}

// 100,000 statements lead to one step, which writes a million hidden locations and then one more.
fn is_wide_step_searched_once() -> Bool {
  var steps = List.filled_by(100_000, at => update("s{at}", "x"))
  steps.push(Step {
    statement: "fill",
    reads: ["x"],
    writes: List.filled_by(length, at => "o{at}") + ["last"],
  })

  report = unchecked.analyze([Trace { name: "wide", steps }], Settings { hidden: ["o*"] })
  report.unchecked.count(each => report.reason(each)?.kind == :assertable("last")) == 100_001
}

// A quarantined test asserts a long history, and a short one that counts repeats half of it.
fn is_quarantined_history_uncredited() -> Bool {
  var steps = history(length)
  steps.push(Step { statement: "assert", reads: ["x"], is_assertion: true, is_test_code: true })
  report = unchecked.analyze([
    Trace { name: "flaky", steps, is_quarantined: true },
    Trace { name: "steady", steps: history(5000) },
  ])

  report.checked.is_empty()
    and report.summary().ends_with("next:\n  x at the end of \"steady\" would cover 5000 more")
    and report.unchecked.count(each => report.reason(each)?.kind == :lost) == 5000
}

// 200,000 quarantined tests have one name, and each leaves a value by a statement of its own.
fn are_namesakes_told_apart() -> Bool {
  traces = List.filled_by(200_000, index => {
    Trace { name: "flaky", steps: [update("s{index}", "x")], is_quarantined: true }
  })

  lines = unchecked.analyze(traces).summary().lines().map(line => Text(line))
  lines[3..] == List.filled_by(200_000, index => {
    "  s{index} (reaches only quarantined tests, such as \"flaky\" #{index})"
  })
}

// A pattern with a million escapes is tried on a million names, and one of them matches it.
fn are_escapes_read_once() -> Bool {
  name = `*\`.repeat(length / 2)
  steps =
    List.filled_by(length, at => Step { statement: "s", writes: ["v{at}"] }) + [update(name, name)]
  patterns: List<Text> = [`\*\\`.repeat(length / 2)]
  start = Clock.monotonic()
  report = unchecked.analyze([Trace { name: "large", steps }], Settings {
    hidden: patterns,
    excused: patterns,
  })

  Clock.monotonic() - start < 10s and report.excused == [name] and report.unused_hidden.is_empty()
}

fn passes(name: Str, check: fn() -> Bool fails unchecked.BadBranch) -> Bool {
  start = Clock.monotonic()
  is_right = check()
  Console.print("{name}: {if is_right { "ok" } else { "WRONG" }} in {Clock.monotonic() - start}")
  is_right
}

fn main() -> u8 {
  results = [
    passes("a long chain", is_long_chain_followed),
    passes("a shared history", is_shared_history_counted),
    passes("separate values", are_separate_values_suggested),
    passes("a large suite", is_large_suite_covered),
    passes("many reasons", are_reasons_quick),
    passes("a wide step", is_wide_step_searched_once),
    passes("a quarantined test", is_quarantined_history_uncredited),
    passes("tests with one name", are_namesakes_told_apart),
    passes("many escapes", are_escapes_read_once),
  ]

  if results.has(false) { 1 } else { 0 }
}
