// The random suites, and the mixes of features that they're tried with.

import random
import unchecked { Report, Settings, Step, Trace, analyze }
import ./helpers { run, suite }

table Mix                 | has_settings: Bool | has_quarantine: Bool | has_shared_names: Bool {
  plain                   | false              | false                | false
  settings                | true               | false                | false
  quarantine              | false              | true                 | false
  settings_and_quarantine | true               | true                 | false
  everything              | true               | true                 | true
}

// Analyzes a random suite. The test that calls this is run once for each mix.
pub fn each_mix(seed: u64, max_steps: Size = 14, statements: Size = 12) -> Report {
  mix = each(Mix.all)
  var traces = random_suite(seed, max_steps, statements)
  if mix.has_quarantine { traces = randomly_quarantined(traces, seed) }
  if mix.has_shared_names { traces = randomly_named(traces, seed) }
  analyze(traces, if mix.has_settings { random_settings(seed) } else { Settings {} })
}

// Makes up a suite whose names are few enough to collide. Generated lists would be too short for
// long chains, so this draws from a seed.
pub fn random_suite(seed: u64, max_steps: Size, statements: Size) -> List<Trace> {
  var rng = random.new(seed), tests = List<List<Step>>()
  locations = 1 + rng.below(max_steps)
  assertion_odds = 3 + rng.below(max_steps)
  for _ in 0..1 + rng.below(3) {
    var steps = List<Step>()
    for at in 0..rng.below(max_steps + 1) {
      steps.push(Step {
        statement: "s{rng.below(statements)}",
        reads: List.filled_by(rng.below(3), _ => "v{rng.below(locations)}"),
        writes: List.filled_by(rng.below(3), _ => "v{rng.below(locations)}"),
        branch: if at > 0 and rng.below(3) == 0 { rng.below(at) } else { none },
        is_assertion: rng.below(assertion_odds) == 0,
        is_test_code: rng.below(3) == 0,
      })
    }

    tests.push(steps)
  }

  suite(tests)
}

// Quarantines each test with even odds, so a small suite often has all or none of them marked.
fn randomly_quarantined(traces: [Trace], seed: u64) -> List<Trace> {
  var rng = random.new(seed +% 1)
  traces.map(trace => Trace { ..trace, is_quarantined: rng.below(2) == 0 })
}

// Gives each test one of a few names, some of which differ only in case or by a space.
fn randomly_named(traces: [Trace], seed: u64) -> List<Trace> {
  var rng = random.new(seed +% 2)
  names = ["t", "t", "t", "T", "t ", ""]
  traces.map(trace => Trace { ..trace, name: names[rng.below(names.size)] })
}

// Makes up settings that match some of a random suite's names, or all or none of them.
fn random_settings(seed: u64) -> Settings {
  var rng = random.new(~seed)
  Settings { hidden: random_patterns(edit rng, "v"), excused: random_patterns(edit rng, "s") }
}

fn random_patterns(edit rng: random.Rng, prefix: Str) -> List<Text> {
  List.filled_by(rng.below(6), _ => {
    digit = rng.below(7)
    match rng.below(20) {
      0 => "*"
      1..=5 => "*{digit}"
      6..=10 => "{prefix}*{digit}*"
      else => "{prefix}{digit}"
    }
  })
}

// The first test puts 200 statements in order, and leaves no value. The others then run them in any
// order.
pub fn suite_of_many_statements(seed: u64) -> List<Trace> {
  numbering = Trace { name: "numbering", steps: List.filled_by(200, n => run("s{n}")) }
  [numbering] + random_suite(seed, max_steps: 60, statements: 200)
}
