// The rules that compare two analyses: adding an assertion never shrinks the set of checked
// statements, quarantining a test never grows it, settings don't change it, and asserting a
// suggestion or a reason's location does what it promised. The package's users can't import this
// file.

part proofs/asserting, proofs/quarantining, proofs/reasons

import ./analysis/constants { are_constant_assertions }
import ./analysis/leftovers { statement_stays_behind }
import ./analysis/meaning {
  are_best_in_turn, are_exhaustive, branches_point_back, checks, depends_on, fits_any, has_bearing,
  is_assertable, is_behind, is_best, is_checked, is_earlier, is_executed, is_first_lead,
  is_latest_write, is_leftover, is_promised, is_run_of, is_step_of, leaves_value, nothing_hidden,
  offers_value, derives_from, would_cover,
}
import ./analysis/proofs/counting { count_is_at_most }
import ./unchecked { Report, Run, Settings, Step, Suggestion, Trace, analyze }

// Where a step ends up when another is inserted at `gap`.
spec fn moved(at: Int, gap: Int) -> Int {
  if at < gap { at } else { at + 1 }
}

// Whether a step is as it was, except that its branch is renumbered, and it may now be an
// assertion.
spec fn is_kept(before: Step, after: Step, gap: Int) -> Bool {
  after.statement == before.statement
    and after.is_test_code == before.is_test_code
    and after.reads == before.reads
    and after.writes == before.writes
    and (after.is_assertion or not before.is_assertion)
    and if before.branch is some(from) { after.branch is some(to) and to == moved(from, gap) }
}

// Whether a new step at `gap` comes between a write and a step that read it, and overwrites that
// value without checking it.
spec fn cuts_off_write(before: [Step], added: Step, gap: Int, reader: Int, location: Text) -> Bool {
  added.writes.has(location)
    and not (added.is_assertion and added.reads.has(location))
    and any writer in 0..gap { is_latest_write(before, location, writer, reader) }
}

// Whether a trace has all of its old steps, around a new one at `gap` that cuts no write off from
// the later ones. If the gap is at the end, then any steps may follow, or none.
pub spec fn is_extended(before: [Step], after: [Step], gap: Int) -> Bool {
  0 <= gap <= before.size and every at, step in before {
    moved(at, gap) < after.size
      and is_kept(step, after[moved(at, gap)], gap)
      and every location in step.reads {
        at < gap or not cuts_off_write(before, after[gap], gap, at, location)
      }
  }
}

// Each old test may gain an assertion at its own gap, and new tests may follow the old ones. No
// test becomes quarantined.
pub proof fn adding_an_assertion_loses_nothing(
  before: List<Trace>,
  after: List<Trace>,
  gaps: [Int],
  settings: Settings,
) {
  require gaps.size == before.size and before.size <= after.size
  require every index, trace in before { is_extended(trace.steps, after[index].steps, gaps[index]) }
  require every index, trace in before { trace.is_quarantined or not after[index].is_quarantined }
  claim if analyze(before, settings) returns first and analyze(after, settings) returns second {
    every statement in first.checked { second.checked.has(statement) }
  }

  prove every index, trace in before {
    every statement: Text {
      if checks(trace.steps, statement) { checks(after[index].steps, statement) }
    }
  } by {
    checks_are_kept(trace.steps, after[index].steps, gaps[index])
  }
}

proof fn checks_are_kept(before: [Step], after: [Step], gap: Int) {
  require is_extended(before, after, gap)
  claim every statement: Text {
    if checks(before, statement) { checks(after, statement) }
  }

  prove every at in 0..before.size {
    if has_bearing(before, at) { has_bearing(after, moved(at, gap)) }
  } by {
    bearing_is_kept(before, after, gap, at)
  }
}

proof fn bearing_is_kept(before: [Step], after: [Step], gap: Int, at: Int) {
  require is_extended(before, after, gap) and has_bearing(before, at)
  claim has_bearing(after, moved(at, gap))
  decreases before.size - at

  prove every later in at + 1..before.size {
    if depends_on(before, later, at) and has_bearing(before, later) {
      has_bearing(after, moved(at, gap))
    }
  } by {
    dependency_is_kept(before, after, gap, later, at)
    bearing_is_kept(before, after, gap, later)
  }
}

// A dependency is kept, unless the new assertion has checked the value itself.
proof fn dependency_is_kept(before: [Step], after: [Step], gap: Int, later: Int, earlier: Int) {
  require is_extended(before, after, gap) and depends_on(before, later, earlier)
  claim depends_on(after, moved(later, gap), moved(earlier, gap))
    or (earlier < gap <= later and after[gap].is_assertion and depends_on(after, gap, earlier))

  prove every location in before[later].reads {
    if is_latest_write(before, location, earlier, later) {
      if earlier < gap <= later and after[gap].writes.has(location) {
        after[gap].is_assertion and depends_on(after, gap, earlier)
      } else {
        is_latest_write(after, location, moved(earlier, gap), moved(later, gap))
      }
    }
  } by {
    prove every between in moved(earlier, gap) + 1..moved(later, gap) {
      between == gap or not after[between].writes.has(location)
    } by {
      if between != gap {
        spec was = if between < gap { between } else { between - 1 }
        prove is_kept(before[was], after[between], gap)
      }
    }
  }
}

// Whether a test has only gained assertions at its end, which do nothing but read.
pub spec fn has_final_assertions(before: [Step], after: [Step]) -> Bool {
  before.size <= after.size and every at, step in after {
    if at < before.size {
      step == before[at]
    } else {
      step.is_assertion and step.is_test_code and step.branch is none and step.writes.size == 0
    }
  }
}

pub spec fn all_have_final_assertions(before: [Trace], after: [Trace]) -> Bool {
  before.size == after.size and every index, trace in before {
    has_final_assertions(trace.steps, after[index].steps)
      and after[index].is_quarantined == trace.is_quarantined
  }
}

// Whether one of the assertions that a test has gained reads this location.
pub spec fn asserts(before: [Step], after: [Step], location: Text) -> Bool {
  any at in before.size..after.size { after[at].reads.has(location) }
}

pub spec fn is_suggested(suggestions: [Suggestion], trace: Int, location: Text) -> Bool {
  any each in suggestions { each.written_by.trace == trace and each.location == location }
}

// Whether the tests have gained assertions of these suggestions, and of nothing else.
pub spec fn follows(before: [Trace], after: [Trace], suggestions: [Suggestion]) -> Bool {
  all_have_final_assertions(before, after) and every index, trace in before {
    every location: Text {
      asserts(trace.steps, after[index].steps, location)
        == is_suggested(suggestions, index, location)
    }
  }
}

// Whether the tests have gained assertions of nothing but these suggestions and one more location.
pub spec fn tries_another(
  before: [Trace],
  after: [Trace],
  suggestions: [Suggestion],
  test_index: Int,
  other: Text,
) -> Bool {
  all_have_final_assertions(before, after) and every index, trace in before {
    every location: Text {
      if asserts(trace.steps, after[index].steps, location) {
        is_suggested(suggestions, index, location) or (index == test_index and location == other)
      }
    }
  }
}

// If I assert the first few suggestions and analyze again, I gain just what they promised, apart
// from excused statements.
pub proof fn suggestions_keep_their_promises(
  before: List<Trace>,
  after: List<Trace>,
  count: Size,
  settings: Settings,
) {
  claim if analyze(before, settings) returns first
      and first.suggestions() returns all
      and analyze(after, settings) returns second {
    if count <= all.size and follows(before, after, all[..count]) {
      every statement: Text {
        first.excused.has(statement)
          or second.checked.has(statement)
            == (first.checked.has(statement) or is_promised(all[..count], statement))
      }
    }
  }

  if analyze(before, settings) returns first and first.suggestions() returns all {
    if count <= all.size and follows(before, after, all[..count]) {
      following_checks_what_was_promised(
        before,
        after,
        first.unchecked,
        first.excused,
        all[..count],
        settings.hidden,
      )
    }
  }
}

// If I assert any other location that isn't hidden in place of the next suggestion, I gain no more
// than that promised. If there's no next one, I gain nothing.
pub proof fn no_other_value_covers_more(
  before: List<Trace>,
  after: List<Trace>,
  count: Size,
  test_index: Size,
  other: Text,
  settings: Settings,
) {
  require not fits_any(settings.hidden, other)
  claim if analyze(before, settings) returns first
      and first.suggestions() returns all
      and analyze(after, settings) returns second {
    if count <= all.size and tries_another(before, after, all[..count], test_index, other) {
      gained(first.unchecked, second.checked, all[..count])
        <= if count < all.size { all[count].covers.size } else { 0 }
    }
  }

  if analyze(before, settings) returns first
      and first.suggestions() returns all
      and analyze(after, settings) returns second {
    if count <= all.size and tries_another(before, after, all[..count], test_index, other) {
      next_suggestion_covers_as_much(before, first.unchecked, all, count, settings.hidden)
      another_gains_what_it_would_cover(
        before,
        after,
        first.unchecked,
        second.checked,
        all[..count],
        test_index,
        other,
        settings.hidden,
      )
    }
  }
}

// Counts the statements that have become checked, apart from those that these suggestions promised.
pub spec fn gained(was_unchecked: [Text], checked: [Text], suggestions: [Suggestion]) -> Int {
  was_unchecked.count(
    statement => checked.has(statement) and not is_promised(suggestions, statement)
  )
}

pub proof fn settings_change_nothing_that_is_checked(
  traces: List<Trace>,
  settings: Settings,
  statement: Text,
) {
  claim if analyze(traces) returns plain and analyze(traces, settings) returns report {
    report.checked == plain.checked
      and report.constant_assertions == plain.constant_assertions
      and report.chain(statement) == plain.chain(statement)
  }
}

pub spec fn have_same_steps(before: [Trace], after: [Trace]) -> Bool {
  before.size == after.size and every index, trace in before { after[index].steps == trace.steps }
}

pub spec fn has_run(report: Report, statement: Text) -> Bool {
  report.checked.has(statement) or report.unchecked.has(statement) or report.excused.has(statement)
}

// Any number of tests may be quarantined at once.
pub proof fn quarantining_only_takes_credit_away(
  before: List<Trace>,
  after: List<Trace>,
  settings: Settings,
) {
  require have_same_steps(before, after)
  require every index, trace in before { after[index].is_quarantined or not trace.is_quarantined }
  claim if analyze(before, settings) returns first and analyze(after, settings) returns second {
    (every statement in second.checked { first.checked.has(statement) })
      and (every statement: Text { has_run(second, statement) == has_run(first, statement) })
      and second.constant_assertions == first.constant_assertions
  }

  if analyze(before, settings) returns first and analyze(after, settings) returns second {
    constants_ignore_marks(before, after, first.constant_assertions, second.constant_assertions)
  }
}

pub proof fn just_the_suggested_are_assertable(
  traces: List<Trace>,
  settings: Settings,
  statement: Text,
) {
  claim if analyze(traces, settings) returns report
      and report.suggestions() returns all
      and report.reason(statement) returns answer {
    (answer is some(reason) and reason.kind is :assertable(_)) == is_promised(all, statement)
  }

  if analyze(traces, settings) returns report and report.suggestions() returns all {
    promises_are_what_is_assertable(traces, report.unchecked, all, statement, settings.hidden)
  }
}

// If I assert a reason's location at the end of its run's test, the statement becomes checked.
pub proof fn reasons_keep_their_promises(
  before: List<Trace>,
  after: List<Trace>,
  settings: Settings,
  statement: Text,
) {
  require all_have_final_assertions(before, after)
  claim if analyze(before, settings) returns first
      and first.reason(statement) returns answer
      and analyze(after, settings) returns second {
    if answer is some(reason) and reason.kind is :assertable(location) | :hidden(location) {
      if asserts(before[reason.run.trace].steps, after[reason.run.trace].steps, location) {
        second.checked.has(statement)
      }
    }
  }

  if analyze(before, settings) returns first and first.reason(statement) returns answer {
    if answer is some(reason) and reason.kind is :assertable(location) | :hidden(location) {
      lead_checks_its_statement(
        before,
        after,
        reason.run,
        location,
        if reason.kind is :hidden(_) { nothing_hidden } else { settings.hidden },
      )
    }
  }
}
