// The rules that compare two analyses, or two of a report's answers: adding an assertion never
// shrinks the set of checked statements, quarantining a test never grows it, settings don't change
// it, and asserting a suggestion or a reason's location does what it promised.
//
// The rules come first, and then the terms that they use. A line after a rule's claim only names
// its proof, which is in proofs/. The package's users can't import this file.

part proofs/adding, proofs/asserting, proofs/quarantining, proofs/reasons

import ./analysis/meaning { fits_any, is_latest_write, is_promised }
import ./unchecked { Report, Settings, Step, Suggestion, Trace, analyze }

// Each old test may gain an assertion at its own gap, and new tests may follow the old ones. No
// test becomes quarantined.
pub proof fn adding_an_assertion_loses_nothing(
  before: List<Trace>,
  after: List<Trace>,
  gaps: [Int],
  settings: Settings,
) {
  require gaps.size == before.size and before.size <= after.size
  require every index, trace in before { is_extended(trace.steps, after[index].steps, gaps[index]) }
  require every index, trace in before { trace.is_quarantined or not after[index].is_quarantined }
  claim if analyze(before, settings) returns first and analyze(after, settings) returns second {
    every statement in first.checked { second.checked.has(statement) }
  }

  suite_keeps_its_checks(before, after, gaps)
}

// Any number of tests may be quarantined at once.
pub proof fn quarantining_only_takes_credit_away(
  before: List<Trace>,
  after: List<Trace>,
  settings: Settings,
) {
  require have_same_steps(before, after)
  require every index, trace in before { after[index].is_quarantined or not trace.is_quarantined }
  claim if analyze(before, settings) returns first and analyze(after, settings) returns second {
    (every statement in second.checked { first.checked.has(statement) })
      and (every statement: Text { has_run(second, statement) == has_run(first, statement) })
      and second.constant_assertions == first.constant_assertions
  }

  constants_ignore_marks(before, after, settings)
}

pub proof fn settings_change_nothing_that_is_checked(
  traces: List<Trace>,
  settings: Settings,
  statement: Text,
) {
  claim if analyze(traces) returns plain and analyze(traces, settings) returns report {
    report.checked == plain.checked
      and report.constant_assertions == plain.constant_assertions
      and report.chain(statement) == plain.chain(statement)
  }
}

// If I assert the first few suggestions and analyze again, I gain just what they promised, apart
// from excused statements.
pub proof fn suggestions_keep_their_promises(
  before: List<Trace>,
  after: List<Trace>,
  count: Size,
  settings: Settings,
) {
  claim if analyze(before, settings) returns first
      and first.suggestions() returns all
      and analyze(after, settings) returns second {
    if count <= all.size and follows(before, after, all[..count]) {
      every statement: Text {
        first.excused.has(statement)
          or second.checked.has(statement)
            == (first.checked.has(statement) or is_promised(all[..count], statement))
      }
    }
  }

  first_few_check_what_they_promised(before, after, count, settings)
}

// If I assert any other location that isn't hidden in place of the next suggestion, I gain no more
// than that promised. If there's no next one, I gain nothing.
pub proof fn no_other_value_covers_more(
  before: List<Trace>,
  after: List<Trace>,
  count: Size,
  test_index: Size,
  other: Text,
  settings: Settings,
) {
  require not fits_any(settings.hidden, other)
  claim if analyze(before, settings) returns first
      and first.suggestions() returns all
      and analyze(after, settings) returns second {
    if count <= all.size and tries_another(before, after, all[..count], test_index, other) {
      gained(first.unchecked, second.checked, all[..count])
        <= if count < all.size { all[count].covers.size } else { 0 }
    }
  }

  another_gains_no_more(before, after, count, test_index, other, settings)
}

pub proof fn just_the_suggested_are_assertable(
  traces: List<Trace>,
  settings: Settings,
  statement: Text,
) {
  claim if analyze(traces, settings) returns report
      and report.suggestions() returns all
      and report.reason(statement) returns answer {
    (answer is some(reason) and reason.kind is :assertable(_)) == is_promised(all, statement)
  }

  reason_and_suggestions_say_if_assertable(traces, settings, statement)
}

// If I assert a reason's location at the end of its run's test, the statement becomes checked.
pub proof fn reasons_keep_their_promises(
  before: List<Trace>,
  after: List<Trace>,
  settings: Settings,
  statement: Text,
) {
  require all_have_final_assertions(before, after)
  claim if analyze(before, settings) returns first
      and first.reason(statement) returns answer
      and analyze(after, settings) returns second {
    if answer is some(reason) and reason.kind is :assertable(location) | :hidden(location) {
      if asserts(before[reason.run.trace].steps, after[reason.run.trace].steps, location) {
        second.checked.has(statement)
      }
    }
  }

  reason_checks_its_statement(before, after, settings, statement)
}

// Whether a trace has all of its old steps, around a new one at `gap` that cuts no write off from
// the later ones. If the gap is at the end, then any steps may follow, or none.
pub spec fn is_extended(before: [Step], after: [Step], gap: Int) -> Bool {
  0 <= gap <= before.size and every at, step in before {
    moved(at, gap) < after.size
      and is_kept(step, after[moved(at, gap)], gap)
      and every location in step.reads {
        at < gap or not cuts_off_write(before, after[gap], gap, at, location)
      }
  }
}

// Where a step ends up when another is inserted at `gap`.
spec fn moved(at: Int, gap: Int) -> Int {
  if at < gap { at } else { at + 1 }
}

// Whether a step is as it was, except that its branch is renumbered, and it may now be an
// assertion.
spec fn is_kept(before: Step, after: Step, gap: Int) -> Bool {
  after.statement == before.statement
    and after.is_test_code == before.is_test_code
    and after.reads == before.reads
    and after.writes == before.writes
    and (after.is_assertion or not before.is_assertion)
    and if before.branch is some(from) { after.branch is some(to) and to == moved(from, gap) }
}

// Whether a new step at `gap` comes between a write and a step that read it, and overwrites that
// value without checking it.
spec fn cuts_off_write(before: [Step], added: Step, gap: Int, reader: Int, location: Text) -> Bool {
  added.writes.has(location)
    and not (added.is_assertion and added.reads.has(location))
    and any writer in 0..gap { is_latest_write(before, location, writer, reader) }
}

pub spec fn have_same_steps(before: [Trace], after: [Trace]) -> Bool {
  before.size == after.size and every index, trace in before { after[index].steps == trace.steps }
}

pub spec fn has_run(report: Report, statement: Text) -> Bool {
  report.checked.has(statement) or report.unchecked.has(statement) or report.excused.has(statement)
}

// Whether the tests have gained assertions of these suggestions, and of nothing else.
pub spec fn follows(before: [Trace], after: [Trace], suggestions: [Suggestion]) -> Bool {
  all_have_final_assertions(before, after) and every index, trace in before {
    every location: Text {
      asserts(trace.steps, after[index].steps, location)
        == is_suggested(suggestions, index, location)
    }
  }
}

// Whether the tests have gained assertions of nothing but these suggestions and one more location.
pub spec fn tries_another(
  before: [Trace],
  after: [Trace],
  suggestions: [Suggestion],
  test_index: Int,
  other: Text,
) -> Bool {
  all_have_final_assertions(before, after) and every index, trace in before {
    every location: Text {
      if asserts(trace.steps, after[index].steps, location) {
        is_suggested(suggestions, index, location) or (index == test_index and location == other)
      }
    }
  }
}

pub spec fn all_have_final_assertions(before: [Trace], after: [Trace]) -> Bool {
  before.size == after.size and every index, trace in before {
    has_final_assertions(trace.steps, after[index].steps)
      and after[index].is_quarantined == trace.is_quarantined
  }
}

// Whether a test has only gained assertions at its end, which do nothing but read.
pub spec fn has_final_assertions(before: [Step], after: [Step]) -> Bool {
  before.size <= after.size and every at, step in after {
    if at < before.size {
      step == before[at]
    } else {
      step.is_assertion and step.is_test_code and step.branch is none and step.writes.size == 0
    }
  }
}

// Whether one of the assertions that a test has gained reads this location.
pub spec fn asserts(before: [Step], after: [Step], location: Text) -> Bool {
  any at in before.size..after.size { after[at].reads.has(location) }
}

pub spec fn is_suggested(suggestions: [Suggestion], trace: Int, location: Text) -> Bool {
  any each in suggestions { each.written_by.trace == trace and each.location == location }
}

// Counts the statements that have become checked, apart from those that these suggestions promised.
pub spec fn gained(was_unchecked: [Text], checked: [Text], suggestions: [Suggestion]) -> Int {
  was_unchecked.count(
    statement => checked.has(statement) and not is_promised(suggestions, statement)
  )
}
