// Why reasons agree with the suggestions, and with what an assertion then checks.

part of proved

import /analysis/leftovers { statement_stays_behind }
import /analysis/meaning {
  derives_from, is_assertable, is_first_lead, is_run_of, is_step_of, leaves_value, nothing_hidden,
}
import /analysis/reasons { Reason, is_reason_of }
import /analysis/trace { Run }

proof fn influence_carries_on(steps: [Step], later: Int, earlier: Int, at: Int) {
  require derives_from(steps, earlier, at) and depends_on(steps, later, earlier)
  claim derives_from(steps, later, at)
  decreases earlier - at

  prove every next in at + 1..earlier + 1 {
    if depends_on(steps, next, at) and derives_from(steps, earlier, next) {
      derives_from(steps, later, at)
    }
  } by {
    influence_carries_on(steps, later, earlier, next)
  }
}

spec fn has_run_behind(steps: [Step], statement: Text, later: Int) -> Bool {
  any at, step in steps {
    is_run_of(step, statement) and derives_from(steps, later, at)
  }
}

proof fn what_is_behind_has_a_run(steps: [Step], statement: Text, later: Int) {
  require is_behind(steps, statement, later)
  claim has_run_behind(steps, statement, later)
  decreases later

  prove every earlier in 0..later {
    if depends_on(steps, later, earlier) and is_behind(steps, statement, earlier) {
      has_run_behind(steps, statement, later)
    }
  } by {
    what_is_behind_has_a_run(steps, statement, earlier)
    prove every at in 0..steps.size {
      if derives_from(steps, earlier, at) { derives_from(steps, later, at) }
    } by {
      influence_carries_on(steps, later, earlier, at)
    }
  }
}

spec fn is_behind_a_value(steps: [Step], statement: Text, hidden: [Text]) -> Bool {
  any at in 0..steps.size {
    leaves_value(steps, at, hidden) and is_behind(steps, statement, at)
  }
}

proof fn assertable_is_behind_a_value(traces: [Trace], statement: Text, hidden: [Text]) {
  claim is_assertable(traces, statement, hidden) == any trace in traces {
    not trace.is_quarantined and is_behind_a_value(trace.steps, statement, hidden)
  }

  prove every trace in traces {
    every later in 0..trace.steps.size {
      is_behind(trace.steps, statement, later) == has_run_behind(trace.steps, statement, later)
    }
  } by {
    if is_behind(trace.steps, statement, later) {
      what_is_behind_has_a_run(trace.steps, statement, later)
    }

    prove every at, step in trace.steps {
      if is_run_of(step, statement) and derives_from(trace.steps, later, at) {
        is_behind(trace.steps, statement, later)
      }
    } by {
      statement_stays_behind(trace.steps, later, at, statement)
    }
  }
}

proof fn promises_are_what_is_assertable(
  traces: [Trace],
  unchecked: [Text],
  suggestions: [Suggestion],
  statement: Text,
  hidden: [Text],
) {
  require are_best_in_turn(suggestions, traces, unchecked, hidden)
  require are_exhaustive(suggestions, traces, unchecked, hidden)
  claim is_promised(suggestions, statement)
    == (unchecked.has(statement) and is_assertable(traces, statement, hidden))

  assertable_is_behind_a_value(traces, statement, hidden)

  // The suggestions are exhaustive, so what's behind any value is behind one of them.
  promises_are_what_is_behind(traces, unchecked, suggestions, statement, hidden)
}

proof fn reason_and_suggestions_say_if_assertable(
  traces: List<Trace>,
  settings: Settings,
  statement: Text,
) {
  claim if analyze(traces, settings) returns report and report.suggestions() returns all {
    is_promised(all, statement)
      == (report.unchecked.has(statement) and is_assertable(traces, statement, settings.hidden))
  }

  claim every reason: Reason {
    if is_reason_of(reason, traces, statement, settings.hidden) {
      (reason.kind is :assertable(_)) == is_assertable(traces, statement, settings.hidden)
    }
  }

  if analyze(traces, settings) returns report and report.suggestions() returns all {
    promises_are_what_is_assertable(traces, report.unchecked, all, statement, settings.hidden)
  }
}

proof fn lead_checks_its_statement(
  before: [Trace],
  after: [Trace],
  run: Run,
  location: Text,
  hidden: [Text],
) {
  require every trace in before { branches_point_back(trace.steps) }
  require all_have_final_assertions(before, after) and is_step_of(run, before)
  require is_run_of(before[run.trace].steps[run.step], run.statement)
  require is_first_lead(run, location, before, hidden)

  spec steps = before[run.trace].steps
  claim if asserts(steps, after[run.trace].steps, location) { is_checked(after, run.statement) }

  final_assertions_check_what_is_behind(steps, after[run.trace].steps, run.statement)
  prove every writer in 0..steps.size {
    if derives_from(steps, writer, run.step) { is_behind(steps, run.statement, writer) }
  } by {
    statement_stays_behind(steps, writer, run.step, run.statement)
  }
}

proof fn reason_checks_its_statement(
  before: List<Trace>,
  after: List<Trace>,
  settings: Settings,
  statement: Text,
) {
  require all_have_final_assertions(before, after)
  claim if analyze(before, settings) returns first and first.reason(statement) returns answer {
    if answer is some(reason) and reason.kind is :assertable(location) | :hidden(location) {
      if asserts(before[reason.run.trace].steps, after[reason.run.trace].steps, location) {
        is_checked(after, statement)
      }
    }
  }

  if analyze(before, settings) returns first and first.reason(statement) returns answer {
    if answer is some(reason) and reason.kind is :assertable(location) | :hidden(location) {
      lead_checks_its_statement(
        before,
        after,
        reason.run,
        location,
        if reason.kind is :hidden(_) { nothing_hidden } else { settings.hidden },
      )
    }
  }
}
