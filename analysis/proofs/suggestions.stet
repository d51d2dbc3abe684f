// Why the best candidate is the best of all the leftovers, though most counts are out of date and
// some leftovers were never listed.

part of suggestions

// Whether this is a leftover whose chunks are right, with an unchecked statement behind it.
spec fn is_value_of(value: Leftover, traces: [Trace], unchecked: [Text]) -> Bool {
  if value.trace >= traces.size { return false }
  steps = traces[value.trace].steps
  is_first_leftover(steps, value.location, value.step)
    and is_described(value, steps, unchecked)
    and any statement in unchecked { is_behind(steps, statement, value.step) }
}

spec fn wins_tie(a: Leftover, b: Leftover) -> Bool {
  a.trace < b.trace or (a.trace == b.trace and a.step > b.step)
}

// Whether these values stand for all the useful leftovers of the first `count` traces.
spec fn are_values_of(values: [Leftover], traces: [Trace], unchecked: [Text], count: Int) -> Bool {
  (every at, value in values {
    value.trace < count
      and is_value_of(value, traces, unchecked)
      and every before in 0..at { wins_tie(values[before], value) }
  })
    and every index, trace in traces {
      every at in 0..trace.steps.size {
        every statement in unchecked {
          if index < count
              and leaves_value(trace.steps, at)
              and is_behind(trace.steps, statement, at) {
            any value in values {
              value.trace == index and stands_for(trace.steps, value.step, at)
            }
          }
        }
      }
    }
}

spec fn gain_of(value: Leftover, traces: [Trace], unchecked: [Text], earlier: [Suggestion]) -> Int {
  claim result >= 0

  if value.trace >= traces.size { return 0 }
  would_cover(traces[value.trace].steps, value.step, unchecked, earlier).size
}

// Whether each value that would still cover something is a candidate, and none is undercounted.
spec fn are_candidates(
  candidates: [Candidate],
  values: [Leftover],
  traces: [Trace],
  unchecked: [Text],
  earlier: [Suggestion],
) -> Bool {
  (every each in candidates {
    each.index < values.size
      and each.gain > 0
      and each.gain >= gain_of(values[each.index], traces, unchecked, earlier)
  })
    and every index, value in values {
      gain_of(value, traces, unchecked, earlier) == 0
        or any each in candidates { each.index == index }
    }
}

spec fn total_gain(candidates: [Candidate]) -> Int { candidates.sum(each => each.gain) }

// Whether just the statements that these suggestions cover are marked.
spec fn has_promised(covered: [u64], unchecked: [Text], suggestions: [Suggestion]) -> Bool {
  unchecked.size <= covered.size * block_size and every number, statement in unchecked {
    is_covered(covered, number) == is_promised(suggestions, statement)
  }
}

spec fn is_suggestion_of(
  suggestion: Suggestion,
  value: Leftover,
  traces: [Trace],
  unchecked: [Text],
  earlier: [Suggestion],
) -> Bool {
  is_step_of(suggestion.written_by, traces)
    and suggestion.written_by.trace == value.trace
    and suggestion.written_by.step == value.step
    and suggestion.location == value.location
    and suggestion.covers == would_cover(traces[value.trace].steps, value.step, unchecked, earlier)
}

// Whether these numbers are the positions of these statements in `unchecked`.
spec fn are_numbers_of(numbers: [Int], statements: [Text], unchecked: [Text]) -> Bool {
  numbers.size == statements.size and every at, number in numbers {
    0 <= number < unchecked.size and unchecked[number] == statements[at]
  }
}

proof fn filters_agree(
  unchecked: [Text],
  end: Int,
  by_number: fn(Int) -> Bool,
  by_name: fn(Text) -> Bool,
) {
  require end >= 0 and every number in 0..end {
    by_number(number) == (number < unchecked.size and by_name(unchecked[number]))
  }

  claim are_numbers_of(
    range_list(0, end).filter(by_number),
    unchecked[..min(end, unchecked.size)].filter(by_name),
    unchecked,
  )
  decreases end

  if end > 0 { filters_agree(unchecked, end - 1, by_number, by_name) }
}

proof fn new_numbers_are_gain(
  value: Leftover,
  traces: [Trace],
  unchecked: [Text],
  covered: [u64],
  earlier: [Suggestion],
) {
  require is_value_of(value, traces, unchecked) and has_promised(covered, unchecked, earlier)
  claim are_in_blocks(value.behind, covered.size)
  claim are_numbers_of(
    new_numbers(value.behind, covered),
    would_cover(traces[value.trace].steps, value.step, unchecked, earlier),
    unchecked,
  )

  steps = traces[value.trace].steps
  filters_agree(
    unchecked,
    covered.size * block_size,
    number => is_new(value.behind, covered, number),
    statement => is_behind(steps, statement, value.step) and not is_promised(earlier, statement),
  )
}

// A suggestion adds to no value's gain, and leaves its own value none.
proof fn gains_fall(
  values: [Leftover],
  chosen: Int,
  traces: [Trace],
  unchecked: [Text],
  earlier: [Suggestion],
  suggestion: Suggestion,
) {
  require 0 <= chosen < values.size
    and is_suggestion_of(suggestion, values[chosen], traces, unchecked, earlier)
  claim gain_of(values[chosen], traces, unchecked, earlier + [suggestion]) == 0
  claim every value in values {
    gain_of(value, traces, unchecked, earlier + [suggestion])
      <= gain_of(value, traces, unchecked, earlier)
  }
}

proof fn recount_is_kept(
  candidates: [Candidate],
  rest: [Candidate],
  stale: Candidate,
  fresh: Candidate,
  values: [Leftover],
  traces: [Trace],
  unchecked: [Text],
  earlier: [Suggestion],
) {
  require are_candidates(rest + [stale], values, traces, unchecked, earlier)
  require is_permutation(candidates, rest + [fresh]) and fresh.index == stale.index < values.size
  require fresh.gain > 0 and fresh.gain == gain_of(values[fresh.index], traces, unchecked, earlier)
  claim are_candidates(candidates, values, traces, unchecked, earlier)
}

proof fn stand_in_covers_as_much(
  steps: [Step],
  later: Int,
  at: Int,
  unchecked: [Text],
  earlier: [Suggestion],
) {
  require stands_for(steps, later, at)
  claim would_cover(steps, at, unchecked, earlier).size
    <= would_cover(steps, later, unchecked, earlier).size

  prove every statement in unchecked {
    if is_behind(steps, statement, at) { is_behind(steps, statement, later) }
  } by {
    stand_in_has_statement(steps, later, at, statement)
  }

  count_is_at_most(
    unchecked,
    statement => is_behind(steps, statement, at) and not is_promised(earlier, statement),
    statement => is_behind(steps, statement, later) and not is_promised(earlier, statement),
  )
}

// Any leftover that would cover something has a listed value that would cover as much.
proof fn value_stands_in(
  values: [Leftover],
  traces: [Trace],
  unchecked: [Text],
  earlier: [Suggestion],
  index: Int,
  at: Int,
) {
  require are_values_of(values, traces, unchecked, traces.size)
  require 0 <= index < traces.size and leaves_value(traces[index].steps, at)

  spec count = would_cover(traces[index].steps, at, unchecked, earlier).size
  claim count == 0 or any value in values {
    value.trace == index
      and value.step >= at
      and gain_of(value, traces, unchecked, earlier) >= count
  }

  prove every value in values {
    if value.trace == index and stands_for(traces[index].steps, value.step, at) {
      gain_of(value, traces, unchecked, earlier) >= count
    }
  } by {
    // Without this lemma, the search is slow.
    stand_in_covers_as_much(traces[index].steps, value.step, at, unchecked, earlier)
  }
}

proof fn best_candidate_is_best(
  suggestion: Suggestion,
  best: Candidate,
  rest: [Candidate],
  values: [Leftover],
  traces: [Trace],
  unchecked: [Text],
  earlier: [Suggestion],
) {
  require are_values_of(values, traces, unchecked, traces.size)
  require are_candidates(rest + [best], values, traces, unchecked, earlier)
  require every other in rest { not is_better(other, best) }
  require best.index < values.size
    and is_suggestion_of(suggestion, values[best.index], traces, unchecked, earlier)
  require suggestion.covers.size == best.gain
  claim is_best(suggestion, traces, unchecked, earlier)

  // It beats the listed values, since none is undercounted, and each other leftover has a stand-in.
  prove every value in values {
    outranks(suggestion, value.trace, value.step, gain_of(value, traces, unchecked, earlier))
  }

  prove every index, trace in traces {
    every at in 0..trace.steps.size {
      if leaves_value(trace.steps, at) {
        outranks(suggestion, index, at, would_cover(trace.steps, at, unchecked, earlier).size)
      }
    }
  } by {
    value_stands_in(values, traces, unchecked, earlier, index, at)
  }
}

proof fn no_gain_is_exhaustive(
  values: [Leftover],
  traces: [Trace],
  unchecked: [Text],
  suggestions: [Suggestion],
) {
  require are_values_of(values, traces, unchecked, traces.size)
  require are_candidates([], values, traces, unchecked, suggestions)
  claim are_exhaustive(suggestions, traces, unchecked)

  prove every index, trace in traces {
    every at in 0..trace.steps.size {
      if leaves_value(trace.steps, at) {
        would_cover(trace.steps, at, unchecked, suggestions).size == 0
      }
    }
  } by {
    value_stands_in(values, traces, unchecked, suggestions, index, at)
  }
}
