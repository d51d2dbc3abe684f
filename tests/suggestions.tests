import unchecked { Report, Run, Step, Suggestion, Trace, analyze }
import ./helpers { advice, assertion, report_on, run, set_up, suite }
import ./mixes { each_mix, suite_of_many_statements }

test "the value with the most behind it comes first, and checked statements don't count" {
  expect advice([
    run("a", writes: "x"),
    run("b", reads: "x", writes: "x"),
    run("c", reads: "x", writes: "small"),
    run("if"),
    run("d", writes: "large", branch: 3),
    run("e", writes: "tiny"),
    assertion("x"),
  ]) == ["large: if d", "tiny: e", "small: c"]
}

test "a later suggestion is ranked by what the earlier ones leave" {
  expect advice([
    run("a", writes: "x"),
    run("b", reads: "x", writes: "x"),
    run("c", reads: "x", writes: "twin"),
    run("d", reads: "x", writes: "first"),
    run("e", writes: "other"),
    run("f", reads: "other", writes: "other"),
  ]) == ["first: a b d", "other: e f", "twin: c"]
}

test "suggestions are chosen one at a time, even if fewer would cover as much" {
  tests = [("left", "a b e"), ("right", "c d f"), ("wide", "a b c d")]
  traces = tests.map(((name, statements)) => {
    Trace { name, steps: statements.words().map(statement => run(statement, "x", "x")) }
  })

  expect analyze(traces).summary().lines().last_items(4) == [
    "Values to check next:",
    `  x at the end of "wide" would cover 4 more`,
    `  x at the end of "left" would cover 1 more`,
    `  x at the end of "right" would cover 1 more`,
  ]
}

test "a statement counts once, however often it ran" {
  again = run("loop", reads: "sum", writes: "sum")
  steps: List<Step> = [
    run("a", writes: "x"),
    run("b", reads: "x", writes: "x"),
    again,
    again,
    again,
  ]
  expect advice(steps) == ["x: a b", "sum: loop"]
}

test "an overwritten value isn't suggested, and nor is one that covers nothing" {
  expect advice([run("lost", writes: "x"), set_up("reset", writes: "x")]) == []
  expect advice([run("both", writes: "x y"), set_up("reset", writes: "x")]) == ["y: both"]
}

test "a suggestion names its test, and counts nothing that another test checks" {
  report = analyze(suite([
    [run("a", writes: "x"), assertion("x")],
    [run("a", writes: "x"), run("b", reads: "x", writes: "y"), set_up("keep", "y", "result")],
  ]))

  written_by = Run { trace: 1, step: 2, statement: "keep" }
  expect report.suggestions() == [Suggestion { location: "result", written_by, covers: ["b"] }]
}

test "a history can end on either side of a batch of 64 statements" {
  names = List.filled_by(each(63, 64, 65, 128, 129), n => "s{n}")
  expect advice(names.map(name => run(name, "x", "x"))) == ["x: {names.join(" ")}"]
}

// Asserts each suggestion in turn, and sees what the analysis then calls checked.
fn expect_promises_kept(take original: Report) {
  var report = original
  excused = report.excused
  for suggestion in report.suggestions() {
    var traces = report.traces
    traces[suggestion.written_by.trace].steps.push(assertion(suggestion.location))
    promised = Set.of(report.checked + suggestion.covers + excused)
    report = analyze(traces, report.settings)
    expect Set.of(report.checked + excused) == promised
  }

  expect report.suggestions() == []
}

test "asserting each suggestion in turn checks just what it promised" (seed: u64) {
  expect_promises_kept(each_mix(seed))
}

test "suggestions keep their promises when tests share many statements" (seed: u64) {
  expect_promises_kept(analyze(suite_of_many_statements(seed)))
}

test "a suggestion lists statements in the order that they first ran" {
  expect advice(
    List.filled_by(130, n => run("s{n}")) + [
      run("s129", writes: "x"),
      run("s1", reads: "x", writes: "x"),
      run("s65", writes: "y"),
      run("s1", reads: "y", writes: "y"),
    ]
  ) == ["y: s1 s65", "x: s129"]
}
