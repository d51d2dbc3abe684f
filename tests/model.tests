// A slow, plain version of the analysis, written from SPEC.md and the rules for settings, reasons
// and quarantined tests. It calls none of the package's code.

import unchecked { Reason, Run, Settings, Step, Suggestion, Trace }

pub fn latest_write(steps: [Step], location: Str, reader: Int) -> Int? {
  steps[..reader].find_last_where(step => step.writes.has(location))
}

pub fn sources(steps: [Step], at: Int) -> List<Int> {
  var found = steps[at].reads.filter_map(location => latest_write(steps, location, at))
  if steps[at].branch is some(branch) { found.push(branch) }
  found
}

// Returns a step and all that it depends on, however indirectly.
pub fn slice(steps: [Step], start: Int) -> List<Int> {
  var found: List<Int> = [start], next = 0
  while next < found.size {
    for source in sources(steps, found[next]) { found.push_unique(source) }
    next += 1
  }

  found
}

pub fn executed(traces: [Trace]) -> List<Text> {
  var statements = List<Text>()
  for trace in traces {
    for step in trace.steps {
      if not step.is_test_code { statements.push_unique(step.statement) }
    }
  }

  statements
}

pub fn statements_behind(steps: [Step], start: Int) -> List<Text> {
  slice(steps, start).filter(at => not steps[at].is_test_code).map(at => steps[at].statement)
}

pub fn checked(traces: [Trace]) -> Set<Text> {
  var statements = Set<Text>()
  for trace in traces.filter(each => not each.is_quarantined) {
    for at, step in trace.steps {
      if step.is_assertion { statements.extend(statements_behind(trace.steps, at)) }
    }
  }

  statements
}

// Counts the steps in a shortest chain, by widening a ring of steps around the assertions.
fn chain_size(steps: [Step], statement: Str) -> Int? {
  var ring = List.filled_by(steps.size, at => Int(at)).filter(at => steps[at].is_assertion)
  for size in 1..=steps.size {
    if ring.any(at => steps[at].statement == statement and not steps[at].is_test_code) {
      return size
    }

    ring = Set.of(ring.flat_map(at => sources(steps, at))).keys()
  }

  none
}

// Counts the links from a step to the nearest assertion, by searching forward.
fn distance(steps: [Step], start: Int) -> Int? {
  var ring = Set.of([start])
  for links in 0..steps.size {
    if ring.any(at => steps[at].is_assertion) { return links }
    all_steps = List.filled_by(steps.size, at => Int(at))
    ring = Set.of(all_steps.filter(at => sources(steps, at).any(source => ring.has(source))))
  }

  none
}

pub fn shortest_chain_size(traces: [Trace], statement: Str) -> Int? {
  trusted = traces.filter(trace => not trace.is_quarantined)
  trusted.filter_map(trace => chain_size(trace.steps, statement)).min()
}

// Finds the first run of a statement that's as near to an assertion as any.
pub fn chain_start(traces: [Trace], statement: Str) -> Run? {
  size = try shortest_chain_size(traces, statement)
  for index, trace in traces {
    if trace.is_quarantined { continue }
    for at, step in trace.steps {
      if step.statement != statement or step.is_test_code { continue }
      if distance(trace.steps, at) == size - 1 { return Run { trace: index, step: at, statement } }
    }
  }

  none
}

fn is_constant(steps: [Step], assertion: Int) -> Bool {
  slice(steps, assertion).all(at => {
    is_all_known = steps[at].reads.all(location => latest_write(steps, location, at) is not none)
    is_all_known and (at == assertion or steps[at].is_test_code)
  })
}

pub fn constant_assertions(traces: [Trace]) -> List<Run> {
  var found = List<Run>()
  for index, trace in traces {
    steps = trace.steps
    assertions = List.filled_by(steps.size, at => Int(at)).filter(at => steps[at].is_assertion)
    for at in assertions {
      runs = assertions.filter(other => steps[other].statement == steps[at].statement)
      if runs[0] == at and runs.all(run => is_constant(steps, run)) {
        found.push(Run { trace: index, step: at, statement: steps[at].statement })
      }
    }
  }

  found
}

// Tries every way of sharing out a name's characters among the stars.
fn matches_chars(pattern: [Char], name: [Char]) -> Bool {
  first = pattern.first() else return name.is_empty()
  if first == '\\' and pattern.get(1) is some(second) and second is '*' | '\\' {
    return name.first() == second and matches_chars(pattern[2..], name[1..])
  }

  if first != '*' {
    return name.first() == first and matches_chars(pattern[1..], name[1..])
  }

  matches_chars(pattern[1..], name) or (name.size > 0 and matches_chars(pattern, name[1..]))
}

pub fn matches_any(patterns: [Text], name: Str) -> Bool {
  patterns.any(pattern => matches_chars(pattern.char_list(), name.char_list()))
}

pub fn excused(traces: [Trace], settings: Settings) -> List<Text> {
  done = checked(traces)
  executed(traces).filter(each => not done.has(each) and matches_any(settings.excused, each))
}

pub fn unchecked_statements(traces: [Trace], settings: Settings) -> List<Text> {
  done = checked(traces).keys() + excused(traces, settings)
  executed(traces).filter(statement => not done.has(statement))
}

// Lists every leftover value that an assertion could check, with all that's behind it, in the order
// that breaks ties.
fn leftovers(traces: [Trace]) -> List<Suggestion> {
  var found = List<Suggestion>()
  for index, trace in traces {
    if trace.is_quarantined { continue }
    for at, step in reverse trace.steps {
      for location in step.writes {
        if latest_write(trace.steps, location, trace.steps.size) != at { continue }
        written_by = Run { trace: index, step: at, statement: step.statement }
        found.push(Suggestion { location, written_by, covers: statements_behind(trace.steps, at) })
      }
    }
  }

  found
}

pub fn suggestions(traces: [Trace], settings: Settings = Settings {}) -> List<Suggestion> {
  values = leftovers(traces).filter(value => not matches_any(settings.hidden, value.location))
  var remaining = unchecked_statements(traces, settings)
  var chosen = List<Suggestion>()
  loop {
    var best: Suggestion? = none
    for value in values {
      covers = remaining.filter(statement => value.covers.has(statement))
      if covers.size > (best?.covers.size else 0) { best = Suggestion { ..value, covers } }
    }

    next = best else return chosen
    remaining.retain(statement => not next.covers.has(statement))
    chosen.push(next)
  }
}

pub fn written(traces: [Trace]) -> List<Text> {
  traces.flat_map(trace => trace.steps.flat_map(step => step.writes))
}

pub fn unused(patterns: [Text], names: [Text]) -> List<Text> {
  var found = List<Text>()
  for pattern in patterns {
    if not names.any(name => matches_any([pattern], name)) { found.push_unique(pattern) }
  }

  found
}

fn runs_of(traces: [Trace], statement: Str) -> List<Run> {
  var runs = List<Run>()
  for index, trace in traces {
    for at, step in trace.steps {
      if step.statement == statement and not step.is_test_code {
        runs.push(Run { trace: index, step: at, statement })
      }
    }
  }

  runs
}

pub fn reason(traces: [Trace], settings: Settings, statement: Str) -> Reason? {
  if not unchecked_statements(traces, settings).has(statement) { return none }
  runs = runs_of(traces, statement)
  for is_hidden in [false, true] {
    values =
      leftovers(traces).filter(each => matches_any(settings.hidden, each.location) == is_hidden)
    for run in runs {
      value = values.first_where(each => {
        each.written_by.trace == run.trace
          and slice(traces[run.trace].steps, each.written_by.step).has(run.step)
      }) else continue

      return Reason {
        kind: if is_hidden { :hidden(value.location) } else { :assertable(value.location) },
        run,
      }
    }
  }

  Reason { kind: :lost, run: runs[0] }
}

// Finds the first quarantined test in which a statement is behind an assertion or a leftover value.
pub fn quarantined_test_reached(traces: [Trace], statement: Str) -> Int? {
  traces.find_where(trace => {
    lifted = [Trace { ..trace, is_quarantined: false }]
    trace.is_quarantined
      and (checked(lifted).has(statement)
        or leftovers(lifted).any(each => each.covers.has(statement)))
  })
}

fn mention(traces: [Trace], index: Int) -> Text {
  name = traces[index].name
  if traces.count(trace => trace.name == name) > 1 { "\"{name}\" #{index}" } else { "\"{name}\"" }
}

// Gives an unchecked statement's line in the summary.
fn line(traces: [Trace], settings: Settings, statement: Str) -> Text {
  why = reason(traces, settings, statement) else panic("an unchecked statement has a reason")
  name = mention(traces, why.run.trace)
  match why.kind {
    :assertable(_) => statement
    :hidden(location) => "{statement} (reaches only hidden values, such as {location} in {name})"
    :lost => if quarantined_test_reached(traces, statement) is some(index) {
      "{statement} (reaches only quarantined tests, such as {mention(traces, index)})"
    } else {
      "{statement} (leaves nothing to check, first run in {name})"
    }
  }
}

// Lists the summary's indented lines, without their indents or escapes.
pub fn findings(traces: [Trace], settings: Settings) -> List<Text> {
  unchecked_statements(traces, settings).map(statement => line(traces, settings, statement))
    + constant_assertions(traces).map(run => {
      "{run.statement} (step {run.step} of {mention(traces, run.trace)})"
    })
    + suggestions(traces, settings).map(each => {
      name = mention(traces, each.written_by.trace)
      "{each.location} at the end of {name} would cover {each.covers.size} more"
    })
    + unused(settings.hidden, written(traces)).map(pattern => "hidden: {pattern}")
    + unused(settings.excused, excused(traces, settings)).map(pattern => "excused: {pattern}")
}
