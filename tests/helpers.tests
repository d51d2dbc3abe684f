// Short ways to write traces, by hand and from generated values.

import random
import unchecked { Report, Step, Trace }

// A step of the program. Locations are separated by spaces.
pub fn run(statement: Str, reads: Str = "", writes: Str = "", branch: Int? = none) -> Step {
  Step { statement, reads: names(reads), writes: names(writes), branch }
}

// A step of the test that isn't an assertion.
pub fn set_up(statement: Str, reads: Str = "", writes: Str = "", branch: Int? = none) -> Step {
  Step { ..run(statement, reads, writes, branch), is_test_code: true }
}

pub fn assertion(reads: Str, branch: Int? = none) -> Step {
  Step { ..set_up("assert {reads}", reads, "", branch), is_assertion: true }
}

fn names(text: Str) -> List<Text> { text.words().map(word => Text(word)) }

pub fn suite(tests: [List<Step>]) -> List<Trace> {
  List.filled_by(tests.size, index => Trace { name: "test {index}", steps: tests[index] })
}

pub fn report_on(steps: List<Step>) -> Report { unchecked.analyze(suite([steps])) }

// Makes up a suite whose names are few enough to collide. Generated lists would be too short for
// long chains, so this draws from a seed.
pub fn random_suite(seed: u64, max_steps: Size = 14, statements: Size = 12) -> List<Trace> {
  var rng = random.new(seed), tests = List<List<Step>>()
  locations = 1 + rng.below(max_steps)
  assertion_odds = 3 + rng.below(max_steps)
  for _ in 0..1 + rng.below(3) {
    var steps = List<Step>()
    for at in 0..rng.below(max_steps + 1) {
      steps.push(Step {
        statement: "s{rng.below(statements)}",
        reads: List.filled_by(rng.below(3), _ => "v{rng.below(locations)}"),
        writes: List.filled_by(rng.below(3), _ => "v{rng.below(locations)}"),
        branch: if at > 0 and rng.below(3) == 0 { rng.below(at) } else { none },
        is_assertion: rng.below(assertion_odds) == 0,
        is_test_code: rng.below(3) == 0,
      })
    }

    tests.push(steps)
  }

  suite(tests)
}
