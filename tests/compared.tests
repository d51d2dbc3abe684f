// Compares each of a report's answers with the model's, in every mix that mixes.tests lists.

import unchecked { analyze }
import ./mixes { each_mix, random_suite, suite_of_many_statements }
import ./model

// With only 3 statements, most have several runs that tie.
const few_or_many: List<Size> = [3, 12]

test "the lists are the model's" (seed: u64) {
  report = each_mix(seed, statements: each(few_or_many))
  traces = report.traces
  settings = report.settings
  checked = model.checked(traces)
  excused = model.excused(traces, settings)
  expect report.checked == model.executed(traces).filter(statement => checked.has(statement))
  expect report.unchecked == model.unchecked_statements(traces, settings)
  expect report.excused == excused
  expect report.constant_assertions == model.constant_assertions(traces)
  expect report.unused_hidden == model.unused(settings.hidden, model.written(traces))
  expect report.unused_excused == model.unused(settings.excused, excused)
}

test "each chain is real, as short as the model's, and starts where that does" (seed: u64) {
  report = each_mix(seed, statements: each(few_or_many))
  for statement in model.executed(report.traces) {
    found = report.chain(statement)
    expect (found is not none) == report.checked.has(statement)
    expect found?.size == model.shortest_chain_size(report.traces, statement)
    expect found?.first() == model.chain_start(report.traces, statement)

    chain = found else continue
    steps = report.traces[chain[0].trace].steps
    expect steps[chain[chain.size - 1].step].is_assertion
    for at in 1..chain.size {
      expect model.sources(steps, chain[at].step).has(chain[at - 1].step)
    }
  }
}

test "the reasons are the model's" (seed: u64) {
  report = each_mix(seed)
  for statement in model.executed(report.traces) {
    expect report.reason(statement) == model.reason(report.traces, report.settings, statement)
  }
}

test "the suggestions are the model's" (seed: u64) {
  report = each_mix(seed)
  expect report.suggestions() == model.suggestions(report.traces, report.settings)
}

test "the suggestions are the model's when tests share many statements" (seed: u64) {
  traces = suite_of_many_statements(seed)
  expect analyze(traces).suggestions() == model.suggestions(traces)
}

test "the suggestions are the model's when there are several batches of statements" {
  traces = random_suite(u64(each(0..12)), max_steps: 250, statements: 400)
  expect analyze(traces).suggestions() == model.suggestions(traces)
}

test "the summary's findings are the model's, and none is repeated" (seed: u64) {
  report = each_mix(seed)
  lines = report.summary().lines()
  findings = lines.filter_map(line => line.strip_prefix("  ").map(rest => Text(rest)))
  expect findings == model.findings(report.traces, report.settings)
  expect Set.of(findings).size == findings.size

  // The unchecked statements come straight after the first heading.
  for at in 0..report.unchecked.size { expect lines[3 + at] == "  {findings[at]}" }
}
