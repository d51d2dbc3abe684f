// Short ways to write traces, by hand and from generated values.

import random
import unchecked { Report, Settings, Step, Trace }

// A step of the program. Locations are separated by spaces.
pub fn run(statement: Str, reads: Str = "", writes: Str = "", branch: Int? = none) -> Step {
  Step { statement, reads: names(reads), writes: names(writes), branch }
}

// A step of the test that isn't an assertion.
pub fn set_up(statement: Str, reads: Str = "", writes: Str = "", branch: Int? = none) -> Step {
  Step { ..run(statement, reads, writes, branch), is_test_code: true }
}

pub fn assertion(reads: Str, branch: Int? = none) -> Step {
  Step { ..set_up("assert {reads}", reads, "", branch), is_assertion: true }
}

fn names(text: Str) -> List<Text> { text.words().map(word => Text(word)) }

pub fn suite(tests: [List<Step>]) -> List<Trace> {
  List.filled_by(tests.size, index => Trace { name: "test {index}", steps: tests[index] })
}

pub fn report_on(steps: List<Step>, settings: Settings = Settings {}) -> Report {
  unchecked.analyze(suite([steps]), settings)
}

pub fn advice(steps: List<Step>, settings: Settings = Settings {}) -> List<Text> {
  report_on(steps, settings).suggestions().map(each => "{each.location}: {each.covers.join(" ")}")
}

// Makes up a suite whose names are few enough to collide. Generated lists would be too short for
// long chains, so this draws from a seed.
pub fn random_suite(seed: u64, max_steps: Size = 14, statements: Size = 12) -> List<Trace> {
  var rng = random.new(seed), tests = List<List<Step>>()
  locations = 1 + rng.below(max_steps)
  assertion_odds = 3 + rng.below(max_steps)
  for _ in 0..1 + rng.below(3) {
    var steps = List<Step>()
    for at in 0..rng.below(max_steps + 1) {
      steps.push(Step {
        statement: "s{rng.below(statements)}",
        reads: List.filled_by(rng.below(3), _ => "v{rng.below(locations)}"),
        writes: List.filled_by(rng.below(3), _ => "v{rng.below(locations)}"),
        branch: if at > 0 and rng.below(3) == 0 { rng.below(at) } else { none },
        is_assertion: rng.below(assertion_odds) == 0,
        is_test_code: rng.below(3) == 0,
      })
    }

    tests.push(steps)
  }

  suite(tests)
}

// Quarantines each test with even odds, so a small suite often has all or none of them marked.
pub fn randomly_quarantined(traces: [Trace], seed: u64) -> List<Trace> {
  var rng = random.new(seed +% 1)
  traces.map(trace => Trace { ..trace, is_quarantined: rng.below(2) == 0 })
}

// Gives each test one of a few names, some of which differ only in case or by a space.
pub fn randomly_named(traces: [Trace], seed: u64) -> List<Trace> {
  var rng = random.new(seed +% 2)
  names = ["t", "t", "t", "T", "t ", ""]
  traces.map(trace => Trace { ..trace, name: names[rng.below(names.size)] })
}

// Makes up settings that match some of a random suite's names, or all or none of them.
pub fn random_settings(seed: u64) -> Settings {
  var rng = random.new(~seed)
  Settings { hidden: random_patterns(edit rng, "v"), excused: random_patterns(edit rng, "s") }
}

fn random_patterns(edit rng: random.Rng, prefix: Str) -> List<Text> {
  List.filled_by(rng.below(6), _ => {
    digit = rng.below(7)
    match rng.below(20) {
      0 => "*"
      1..=5 => "*{digit}"
      6..=10 => "{prefix}*{digit}*"
      else => "{prefix}{digit}"
    }
  })
}
