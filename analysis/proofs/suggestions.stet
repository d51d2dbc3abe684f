// Why the best candidate is the best of all the leftovers, though most counts are out of date and
// some leftovers were never listed.

part of suggestions

spec fn is_value_of(value: Offered, traces: [Trace], hidden: [Text]) -> Bool {
  value.trace < traces.size
    and not traces[value.trace].is_quarantined
    and value.leftover.is_first_visible(traces[value.trace].steps, hidden)
}

spec fn are_counted(values: [Offered], tally: Tally) -> Bool {
  every value in values { tally.has_count(value.trace, value.leftover.step) }
}

spec fn wins_tie(a: Offered, b: Offered) -> Bool {
  a.trace < b.trace or (a.trace == b.trace and a.leftover.step > b.leftover.step)
}

// Whether each value that the first `count` traces offer is one of these, or fed one.
spec fn are_values_of(values: [Offered], traces: [Trace], count: Int, hidden: [Text]) -> Bool {
  (every at, value in values {
    value.trace < count
      and is_value_of(value, traces, hidden)
      and every before in 0..at { wins_tie(values[before], value) }
  })
    and every index, trace in traces {
      every at in 0..trace.steps.size {
        if index < count and offers_value(trace, at, hidden) {
          any value in values {
            value.trace == index and derives_from(trace.steps, value.leftover.step, at)
          }
        }
      }
    }
}

spec fn gain_of(value: Offered, traces: [Trace], unchecked: [Text], earlier: [Suggestion]) -> Int {
  claim result >= 0

  if value.trace >= traces.size { return 0 }
  would_cover(traces[value.trace].steps, value.leftover.step, unchecked, earlier).size
}

// Whether each value that would still cover something is a candidate, and none is undercounted.
spec fn are_candidates(
  candidates: [Candidate],
  values: [Offered],
  traces: [Trace],
  unchecked: [Text],
  earlier: [Suggestion],
) -> Bool {
  (every each in candidates {
    each.index < values.size
      and each.gain > 0
      and each.gain >= gain_of(values[each.index], traces, unchecked, earlier)
  })
    and every index, value in values {
      gain_of(value, traces, unchecked, earlier) == 0
        or any each in candidates { each.index == index }
    }
}

spec fn total_gain(candidates: [Candidate]) -> Int { candidates.sum(each => each.gain) }

spec fn is_suggestion_of(
  suggestion: Suggestion,
  value: Offered,
  traces: [Trace],
  unchecked: [Text],
  earlier: [Suggestion],
) -> Bool {
  is_step_of(suggestion.written_by, traces)
    and suggestion.written_by.trace == value.trace
    and suggestion.written_by.step == value.leftover.step
    and value.leftover.is_in(traces[value.trace].steps)
    and suggestion.location
      == traces[value.trace].steps[value.leftover.step].writes[value.leftover.position]
    and suggestion.covers
      == would_cover(traces[value.trace].steps, value.leftover.step, unchecked, earlier)
}

// A suggestion adds to no value's gain, and leaves its own value none.
proof fn gains_fall(
  values: [Offered],
  chosen: Int,
  traces: [Trace],
  unchecked: [Text],
  earlier: [Suggestion],
  suggestion: Suggestion,
) {
  require 0 <= chosen < values.size
    and is_suggestion_of(suggestion, values[chosen], traces, unchecked, earlier)
  claim gain_of(values[chosen], traces, unchecked, earlier + [suggestion]) == 0
  claim every value in values {
    gain_of(value, traces, unchecked, earlier + [suggestion])
      <= gain_of(value, traces, unchecked, earlier)
  }
}

proof fn recount_is_kept(
  candidates: [Candidate],
  rest: [Candidate],
  stale: Candidate,
  fresh: Candidate,
  values: [Offered],
  traces: [Trace],
  unchecked: [Text],
  earlier: [Suggestion],
) {
  require are_candidates(rest + [stale], values, traces, unchecked, earlier)
  require is_permutation(candidates, rest + [fresh]) and fresh.index == stale.index < values.size
  require fresh.gain > 0 and fresh.gain == gain_of(values[fresh.index], traces, unchecked, earlier)
  claim are_candidates(candidates, values, traces, unchecked, earlier)
}

proof fn derived_value_covers_as_much(
  steps: [Step],
  later: Int,
  at: Int,
  unchecked: [Text],
  earlier: [Suggestion],
) {
  require derives_from(steps, later, at)
  claim would_cover(steps, at, unchecked, earlier).size
    <= would_cover(steps, later, unchecked, earlier).size

  prove every statement in unchecked {
    if is_behind(steps, statement, at) { is_behind(steps, statement, later) }
  } by {
    statement_stays_behind(steps, later, at, statement)
  }

  count_is_at_most(
    unchecked,
    statement => is_behind(steps, statement, at) and not is_promised(earlier, statement),
    statement => is_behind(steps, statement, later) and not is_promised(earlier, statement),
  )
}

// Any leftover that would cover something has a listed value that would cover as much.
proof fn listed_value_covers_as_much(
  values: [Offered],
  traces: [Trace],
  unchecked: [Text],
  earlier: [Suggestion],
  index: Int,
  at: Int,
  hidden: [Text],
) {
  require are_values_of(values, traces, traces.size, hidden)
  require 0 <= index < traces.size and offers_value(traces[index], at, hidden)

  spec count = would_cover(traces[index].steps, at, unchecked, earlier).size
  claim count == 0 or any value in values {
    value.trace == index
      and value.leftover.step >= at
      and gain_of(value, traces, unchecked, earlier) >= count
  }

  prove every value in values {
    if value.trace == index and derives_from(traces[index].steps, value.leftover.step, at) {
      gain_of(value, traces, unchecked, earlier) >= count
    }
  } by {
    // Without this lemma, the search is slow.
    derived_value_covers_as_much(traces[index].steps, value.leftover.step, at, unchecked, earlier)
  }
}

proof fn best_candidate_is_best(
  suggestion: Suggestion,
  best: Candidate,
  rest: [Candidate],
  values: [Offered],
  traces: [Trace],
  unchecked: [Text],
  earlier: [Suggestion],
  hidden: [Text],
) {
  require are_values_of(values, traces, traces.size, hidden)
  require are_candidates(rest + [best], values, traces, unchecked, earlier)
  require every other in rest { not is_better(other, best) }
  require best.index < values.size
    and is_suggestion_of(suggestion, values[best.index], traces, unchecked, earlier)
  require suggestion.covers.size == best.gain
  claim is_best(suggestion, traces, unchecked, earlier, hidden)

  // It beats the listed values, since none is undercounted, and each other leftover fed one of
  // them.
  prove every value in values {
    outranks(
      suggestion,
      value.trace,
      value.leftover.step,
      gain_of(value, traces, unchecked, earlier),
    )
  }

  prove every index, trace in traces {
    every at in 0..trace.steps.size {
      if offers_value(trace, at, hidden) {
        outranks(suggestion, index, at, would_cover(trace.steps, at, unchecked, earlier).size)
      }
    }
  } by {
    listed_value_covers_as_much(values, traces, unchecked, earlier, index, at, hidden)
  }
}

proof fn no_gain_is_exhaustive(
  values: [Offered],
  traces: [Trace],
  unchecked: [Text],
  suggestions: [Suggestion],
  hidden: [Text],
) {
  require are_values_of(values, traces, traces.size, hidden)
  require are_candidates([], values, traces, unchecked, suggestions)
  claim are_exhaustive(suggestions, traces, unchecked, hidden)

  prove every index, trace in traces {
    every at in 0..trace.steps.size {
      if offers_value(trace, at, hidden) {
        would_cover(trace.steps, at, unchecked, suggestions).size == 0
      }
    }
  } by {
    listed_value_covers_as_much(values, traces, unchecked, suggestions, index, at, hidden)
  }
}
