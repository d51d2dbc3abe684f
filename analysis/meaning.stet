// The words of SPEC.md, as definitions for claims. Nothing here is built, and nothing here calls
// the code that it judges.

import ./suggestions { Suggestion }
import ./trace { BadBranch, Run, Step, Trace }

pub spec fn branches_point_back(steps: [Step]) -> Bool {
  every at, step in steps {
    if step.branch is some(branch) { 0 <= branch < at }
  }
}

// Whether this names the suite's first branch that isn't an earlier step.
pub spec fn is_first_bad_branch(bad: BadBranch, traces: [Trace]) -> Bool {
  if bad.trace >= traces.size { return false }
  steps = traces[bad.trace].steps
  bad.step < steps.size
    and is_governed_by(steps[bad.step], bad.branch)
    and not 0 <= bad.branch < bad.step
    and branches_point_back(steps[..bad.step])
    and every trace in traces[..bad.trace] { branches_point_back(trace.steps) }
}

pub spec fn is_written_before(steps: [Step], location: Text, reader: Int) -> Bool {
  any writer in 0..steps.size { writer < reader and steps[writer].writes.has(location) }
}

pub spec fn is_latest_write(steps: [Step], location: Text, writer: Int, reader: Int) -> Bool {
  0 <= writer < reader <= steps.size
    and steps[writer].writes.has(location)
    and every between in writer + 1..reader { not steps[between].writes.has(location) }
}

pub spec fn is_governed_by(step: Step, earlier: Int) -> Bool {
  step.branch is some(branch) and branch == earlier
}

// Whether one step was governed by another, or read what it wrote.
pub spec fn depends_on(steps: [Step], later: Int, earlier: Int) -> Bool {
  if not 0 <= earlier < later < steps.size { return false }
  is_governed_by(steps[later], earlier)
    or any location in steps[later].reads { is_latest_write(steps, location, earlier, later) }
}

// Whether a step read a value that was there before the trace began.
pub spec fn reads_from_outside(steps: [Step], at: Int) -> Bool {
  0 <= at < steps.size
    and any location in steps[at].reads { not is_written_before(steps, location, at) }
}

// Whether a step is an assertion, or one depends on it through any number of others.
pub spec fn has_bearing(steps: [Step], at: Int) -> Bool {
  decreases steps.size - at

  if not 0 <= at < steps.size { return false }
  steps[at].is_assertion or any later in at + 1..steps.size {
    depends_on(steps, later, at) and has_bearing(steps, later)
  }
}

// Whether a step is a run of this statement of the program.
pub spec fn is_run_of(step: Step, statement: Text) -> Bool {
  step.statement == statement and not step.is_test_code
}

pub spec fn executes(steps: [Step], statement: Text) -> Bool {
  any step in steps { is_run_of(step, statement) }
}

pub spec fn checks(steps: [Step], statement: Text) -> Bool {
  any at, step in steps { is_run_of(step, statement) and has_bearing(steps, at) }
}

pub spec fn is_executed(traces: [Trace], statement: Text) -> Bool {
  any trace in traces { executes(trace.steps, statement) }
}

pub spec fn is_checked(traces: [Trace], statement: Text) -> Bool {
  any trace in traces { not trace.is_quarantined and checks(trace.steps, statement) }
}

pub spec fn has_no_repeats(statements: [Text]) -> Bool {
  statements.all_distinct(statement => statement)
}

// Whether a statement ran before this step of this trace, or in an earlier trace.
pub spec fn ran_before(traces: [Trace], statement: Text, trace: Int, step: Int) -> Bool {
  any index, each in traces {
    any at, ran in each.steps {
      is_run_of(ran, statement) and (index < trace or (index == trace and at < step))
    }
  }
}

// Whether a statement had run before each run of another.
pub spec fn ran_first(traces: [Trace], statement: Text, other: Text) -> Bool {
  every index, trace in traces {
    every at, step in trace.steps {
      if is_run_of(step, other) { ran_before(traces, statement, index, at) }
    }
  }
}

pub spec fn is_in_running_order(statements: [Text], traces: [Trace]) -> Bool {
  every at, statement in statements {
    every before in 0..at { ran_first(traces, statements[before], statement) }
  }
}

// Whether a run names a real step, and has that step's statement.
pub spec fn is_step_of(run: Run, traces: [Trace]) -> Bool {
  run.trace < traces.size
    and run.step < traces[run.trace].steps.size
    and run.statement == traces[run.trace].steps[run.step].statement
}

// Whether these are steps of one trace, each of which depends on the one before.
pub spec fn is_linked(chain: [Run], traces: [Trace]) -> Bool {
  (every run in chain { is_step_of(run, traces) and run.trace == chain[0].trace })
    and every at in 1..chain.size {
      depends_on(traces[chain[0].trace].steps, chain[at].step, chain[at - 1].step)
    }
}

// Whether a chain leads from a run of this statement to an assertion, in a test that isn't
// quarantined.
pub spec fn is_chain(chain: [Run], traces: [Trace], statement: Text) -> Bool {
  if chain.size == 0 or not is_linked(chain, traces) { return false }
  steps = traces[chain[0].trace].steps
  not traces[chain[0].trace].is_quarantined
    and is_run_of(steps[chain[0].step], statement)
    and steps[chain[chain.size - 1].step].is_assertion
}

// Whether a chain is shorter than another, or is as short and starts no later.
pub spec fn is_as_good(chain: [Run], other: [Run]) -> Bool {
  0 < chain.size <= other.size and (chain.size < other.size or not is_earlier(other[0], chain[0]))
}

// Whether nothing reached a step but the test's own constants: no statement of the program, and no
// value from before the trace began.
pub spec fn is_constant(steps: [Step], at: Int) -> Bool {
  decreases at

  if not 0 <= at < steps.size or reads_from_outside(steps, at) { return false }
  every earlier in 0..at {
    if depends_on(steps, at, earlier) {
      steps[earlier].is_test_code and is_constant(steps, earlier)
    }
  }
}

pub spec fn is_assertion_of(step: Step, statement: Text) -> Bool {
  step.is_assertion and step.statement == statement
}

// Whether a test ran this assertion, and it was constant each time.
pub spec fn is_constant_assertion(steps: [Step], statement: Text) -> Bool {
  (any step in steps { is_assertion_of(step, statement) }) and every at, step in steps {
    if is_assertion_of(step, statement) { is_constant(steps, at) }
  }
}

// Whether this step is the first time that its test ran this assertion.
pub spec fn is_first_assertion_of(steps: [Step], at: Int, statement: Text) -> Bool {
  0 <= at < steps.size
    and is_assertion_of(steps[at], statement)
    and every earlier in 0..at { not is_assertion_of(steps[earlier], statement) }
}

// Whether one run is in an earlier test than another, or earlier in the same test.
pub spec fn is_earlier(a: Run, b: Run) -> Bool {
  a.trace < b.trace or (a.trace == b.trace and a.step < b.step)
}

// Whether this byte is a backslash that makes the next one plain, if a reading gets to it.
pub spec fn is_escape(pattern: [u8], at: Int) -> Bool {
  0 <= at < pattern.size - 1 and pattern[at] == '\\' and pattern[at + 1] is '*' | '\\'
}

// Whether a pattern from byte `from` on matches all of a name from byte `at` on. In UTF-8, no
// character starts inside another, so matching bytes is the same as matching characters.
pub spec fn fits(pattern: [u8], name: [u8], from: Int, at: Int) -> Bool {
  decreases pattern.size - from

  if not 0 <= from < pattern.size { return at == name.size }
  if pattern[from] == '*' {
    any next in at..name.size + 1 { fits(pattern, name, from + 1, next) }
  } else {
    plain = if is_escape(pattern, from) { from + 1 } else { from }
    0 <= at < name.size and name[at] == pattern[plain] and fits(pattern, name, plain + 1, at + 1)
  }
}

// A name from byte `from` on, with a backslash before each star and each backslash.
pub spec fn escaped(name: [u8], from: Int) -> [u8] {
  decreases name.size - from

  if not 0 <= from < name.size { return [] }
  (if name[from] is '*' | '\\' { ['\\', name[from]] } else { [name[from]] })
    + escaped(name, from + 1)
}

pub spec fn fits_any(patterns: [Text], name: Text) -> Bool {
  any pattern in patterns { fits(pattern, name, 0, 0) }
}

pub spec fn fits_one_of(pattern: Text, names: [Text]) -> Bool {
  any name in names { fits(pattern, name, 0, 0) }
}

pub spec fn fits_a_write(pattern: Text, traces: [Trace]) -> Bool {
  any trace in traces {
    any step in trace.steps { fits_one_of(pattern, step.writes) }
  }
}

// Whether each of these patterns was first given after those before it, so that none is repeated.
pub spec fn is_in_given_order(patterns: [Text], given: [Text]) -> Bool {
  every at, pattern in patterns {
    every before in 0..at {
      given.find(patterns[before]) is some(earlier)
        and given.find(pattern) is some(later)
        and earlier < later
    }
  }
}

// Whether a location still holds this step's value when its test ends.
pub spec fn is_leftover(steps: [Step], location: Text, at: Int) -> Bool {
  is_latest_write(steps, location, at, steps.size)
}

// As the `hidden` patterns of a term below, this makes it count every leftover value.
pub const nothing_hidden: [Text] = []

pub spec fn is_visible_leftover(steps: [Step], location: Text, at: Int, hidden: [Text]) -> Bool {
  is_leftover(steps, location, at) and not fits_any(hidden, location)
}

pub spec fn leaves_value(steps: [Step], at: Int, hidden: [Text]) -> Bool {
  0 <= at < steps.size
    and any location in steps[at].writes { is_visible_leftover(steps, location, at, hidden) }
}

// Whether a step leaves a value in a test where asserting it would count.
pub spec fn offers_value(trace: Trace, at: Int, hidden: [Text]) -> Bool {
  not trace.is_quarantined and leaves_value(trace.steps, at, hidden)
}

// Whether this is the first of a step's writes that's left over and isn't hidden.
pub spec fn is_first_leftover(steps: [Step], location: Text, at: Int, hidden: [Text]) -> Bool {
  is_visible_leftover(steps, location, at, hidden) and any position, written in steps[at].writes {
    written == location and every before in 0..position {
      not is_visible_leftover(steps, steps[at].writes[before], at, hidden)
    }
  }
}

// Whether a step is a run of this statement, or depends on one through any number of others.
pub spec fn is_behind(steps: [Step], statement: Text, at: Int) -> Bool {
  decreases at

  if not 0 <= at < steps.size { return false }
  is_run_of(steps[at], statement) or any earlier in 0..at {
    depends_on(steps, at, earlier) and is_behind(steps, statement, earlier)
  }
}

// Whether one step is another, or depends on it through any number of others.
pub spec fn derives_from(steps: [Step], later: Int, at: Int) -> Bool {
  claim if result { at <= later }
  decreases later - at

  at == later or any next in at + 1..later + 1 {
    depends_on(steps, next, at) and derives_from(steps, later, next)
  }
}

pub spec fn is_promised(suggestions: [Suggestion], statement: Text) -> Bool {
  any suggestion in suggestions { suggestion.covers.has(statement) }
}

// The unchecked statements behind a step that none of the earlier suggestions covers.
pub spec fn would_cover(
  steps: [Step],
  at: Int,
  unchecked: [Text],
  earlier: [Suggestion],
) -> [Text] {
  unchecked.filter(
    statement => is_behind(steps, statement, at) and not is_promised(earlier, statement)
  )
}

// Whether a suggestion covers more than this step's value would, or as much and wins the tie.
pub spec fn outranks(suggestion: Suggestion, trace: Int, step: Int, count: Int) -> Bool {
  run = suggestion.written_by
  suggestion.covers.size > count
    or (suggestion.covers.size == count
      and (run.trace < trace or (run.trace == trace and run.step >= step)))
}

// Whether a suggestion names a leftover, lists just what that adds to the earlier ones, and adds
// at least as much as any leftover would. Only the tests that aren't quarantined count.
pub spec fn is_best(
  suggestion: Suggestion,
  traces: [Trace],
  unchecked: [Text],
  earlier: [Suggestion],
  hidden: [Text],
) -> Bool {
  run = suggestion.written_by
  is_step_of(run, traces)
    and not traces[run.trace].is_quarantined
    and is_first_leftover(traces[run.trace].steps, suggestion.location, run.step, hidden)
    and suggestion.covers == would_cover(traces[run.trace].steps, run.step, unchecked, earlier)
    and suggestion.covers.size > 0
    and every index, trace in traces {
      every at in 0..trace.steps.size {
        if offers_value(trace, at, hidden) {
          outranks(suggestion, index, at, would_cover(trace.steps, at, unchecked, earlier).size)
        }
      }
    }
}

pub spec fn are_best_in_turn(
  suggestions: [Suggestion],
  traces: [Trace],
  unchecked: [Text],
  hidden: [Text],
) -> Bool {
  every at, suggestion in suggestions {
    is_best(suggestion, traces, unchecked, suggestions[..at], hidden)
  }
}

// Whether no value that's offered would cover anything that these suggestions don't.
pub spec fn are_exhaustive(
  suggestions: [Suggestion],
  traces: [Trace],
  unchecked: [Text],
  hidden: [Text],
) -> Bool {
  every trace in traces {
    every at in 0..trace.steps.size {
      if offers_value(trace, at, hidden) {
        would_cover(trace.steps, at, unchecked, suggestions).size == 0
      }
    }
  }
}

// Whether a step wrote or influenced a leftover value that isn't hidden.
pub spec fn reaches_value(steps: [Step], at: Int, hidden: [Text]) -> Bool {
  any writer in 0..steps.size {
    derives_from(steps, writer, at) and leaves_value(steps, writer, hidden)
  }
}

// Whether, of such values, this one has the latest write, and is that step's first.
pub spec fn is_last_reached(
  steps: [Step],
  at: Int,
  writer: Int,
  location: Text,
  hidden: [Text],
) -> Bool {
  derives_from(steps, writer, at)
    and is_first_leftover(steps, location, writer, hidden)
    and every later in writer + 1..steps.size {
      not (derives_from(steps, later, at) and leaves_value(steps, later, hidden))
    }
}

// Whether a statement reached such a value in a run before this step of this trace, in a test that
// isn't quarantined.
pub spec fn reached_before(
  traces: [Trace],
  statement: Text,
  trace: Int,
  step: Int,
  hidden: [Text],
) -> Bool {
  any index, each in traces {
    any at, ran in each.steps {
      is_run_of(ran, statement)
        and (index < trace or (index == trace and at < step))
        and not each.is_quarantined
        and reaches_value(each.steps, at, hidden)
    }
  }
}

// Whether asserting some value that isn't hidden would check a statement.
pub spec fn is_assertable(traces: [Trace], statement: Text, hidden: [Text]) -> Bool {
  reached_before(traces, statement, traces.size, 0, hidden)
}

// Whether no leftover value would check a statement, not even a hidden one.
pub spec fn is_lost(traces: [Trace], statement: Text) -> Bool {
  not reached_before(traces, statement, traces.size, 0, nothing_hidden)
}

// Whether this is its statement's first run to reach such a value, and the last that it reaches.
pub spec fn is_first_lead(run: Run, location: Text, traces: [Trace], hidden: [Text]) -> Bool {
  if run.trace >= traces.size or traces[run.trace].is_quarantined { return false }
  steps = traces[run.trace].steps
  not reached_before(traces, run.statement, run.trace, run.step, hidden)
    and any writer in 0..steps.size { is_last_reached(steps, run.step, writer, location, hidden) }
}

// Whether a step is an assertion, or had a bearing on one or on a leftover value, hidden or not.
pub spec fn reaches_anything(steps: [Step], at: Int) -> Bool {
  has_bearing(steps, at) or reaches_value(steps, at, nothing_hidden)
}

// Whether a run of this statement did so, even if the test is quarantined.
pub spec fn matters_in(steps: [Step], statement: Text) -> Bool {
  any at, step in steps { is_run_of(step, statement) and reaches_anything(steps, at) }
}

pub spec fn matters_in_quarantine(trace: Trace, statement: Text) -> Bool {
  trace.is_quarantined and matters_in(trace.steps, statement)
}

pub spec fn is_first_quarantine(traces: [Trace], statement: Text, index: Int) -> Bool {
  0 <= index < traces.size
    and matters_in_quarantine(traces[index], statement)
    and every earlier in 0..index { not matters_in_quarantine(traces[earlier], statement) }
}
