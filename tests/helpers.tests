// Short ways to write traces by hand.

import unchecked { Report, Settings, Step, Trace }

// A step of the program. Locations are separated by spaces.
pub fn run(statement: Str, reads: Str = "", writes: Str = "", branch: Int? = none) -> Step {
  Step { statement, reads: names(reads), writes: names(writes), branch }
}

// A step of the test that isn't an assertion.
pub fn set_up(statement: Str, reads: Str = "", writes: Str = "", branch: Int? = none) -> Step {
  Step { ..run(statement, reads, writes, branch), is_test_code: true }
}

pub fn assertion(reads: Str, branch: Int? = none) -> Step {
  Step { ..set_up("assert {reads}", reads, "", branch), is_assertion: true }
}

fn names(text: Str) -> List<Text> { text.words().map(word => Text(word)) }

pub fn suite(tests: [List<Step>]) -> List<Trace> {
  List.filled_by(tests.size, index => Trace { name: "test {index}", steps: tests[index] })
}

pub fn report_on(steps: List<Step>, settings: Settings = Settings {}) -> Report {
  unchecked.analyze(suite([steps]), settings)
}

pub fn advice(steps: List<Step>, settings: Settings = Settings {}) -> List<Text> {
  report_on(steps, settings).suggestions().map(each => "{each.location}: {each.covers.join(" ")}")
}
