// Chooses the leftover values whose checking would cover the most.

part proofs/suggestions

import ./dependencies
import ./leftovers { Leftover, statement_stays_behind }
import ./meaning {
  are_best_in_turn, are_exhaustive, branches_point_back, derives_from, has_no_repeats, is_behind,
  is_best, is_promised, is_step_of, offers_value, outranks, would_cover,
}
import ./patterns { Patterns }
import ./proofs/counting { count_is_at_most }
import ./tally { Tally, count_is_gain }
import ./trace { Run, Step, Trace }

// Says to assert `location` at the end of the test that `written_by` is in.
pub data Suggestion {
  location: Text,
  written_by: Run,

  // The unchecked statements that this would check, apart from those that earlier suggestions do.
  // They're in the order that they first ran.
  covers: List<Text>,
}

// A leftover that could be suggested, and the position of its test.
data Offered { trace: Size, leftover: Leftover }

// An offered value's position, and how many statements it would have covered when it was last
// counted.
data Candidate { index: Size, gain: Int }

fn is_better(a: Candidate, b: Candidate) -> Bool {
  a.gain > b.gain or (a.gain == b.gain and a.index < b.index)
}

pub fn choose(traces: [Trace], unchecked: [Text], hidden: [Text]) -> List<Suggestion> {
  proved require every trace in traces { branches_point_back(trace.steps) }
  proved require has_no_repeats(unchecked)
  claim are_best_in_turn(result, traces, unchecked, hidden)
    and are_exhaustive(result, traces, unchecked, hidden)

  var tally = Tally { unchecked: Set.of(unchecked) }
  prove tally.unchecked.keys() == unchecked
  values = all_leftovers(traces, Patterns(hidden), edit tally)
  var candidates = Heap<Candidate>(), suggestions = List<Suggestion>()

  // Each pass below takes at least 1 from the candidates' total gain, so the passes never run out
  // before the candidates do. Counting them lets a caller's build see that the loop ends.
  var passes_left: i128 = 0
  for index, value in values {
    invariant passes_left == total_gain(candidates.items())
      and 0 <= passes_left <= index * Int.max_value()
    invariant are_candidates(candidates.items(), values[..index], traces, unchecked, suggestions)

    proof count_is_gain(tally, traces, unchecked, suggestions, value.trace, value.leftover.step)
    gain = tally.gain(value.trace, value.leftover.step)
    if gain == 0 { continue }
    candidates.push(Candidate { index, gain }, is_better)
    passes_left += gain
  }

  // A gain can only fall, so the best candidate is the true best if its own count is up to date.
  while passes_left > 0 and candidates.pop(is_better) is some(best) {
    invariant is_heap(candidates.items(), is_better)
    invariant are_candidates(candidates.items(), values, traces, unchecked, suggestions)

    // The suggestions so far are right.
    invariant are_best_in_turn(suggestions, traces, unchecked, hidden)

    // The tally has covered just what they promised.
    invariant tally.is_of(traces) and tally.follows(unchecked, suggestions)
    invariant passes_left >= total_gain(candidates.items())
    decreases passes_left

    passes_left -= 1

    // The pop took out just one candidate.
    spec rest = candidates.items()
    prove are_candidates(rest + [best], values, traces, unchecked, suggestions)

    value = values[best.index]
    proof count_is_gain(tally, traces, unchecked, suggestions, value.trace, value.leftover.step)
    gain = tally.gain(value.trace, value.leftover.step)
    if gain == best.gain {
      suggestion = suggest(value, traces, edit tally, proof_only(suggestions))
      proof best_candidate_is_best(
        suggestion, best, rest, values, traces, unchecked, suggestions, hidden,
      )
      proof gains_fall(values, best.index, traces, unchecked, suggestions, suggestion)
      suggestions.push(suggestion)
    } else if gain > 0 {
      candidates.push(Candidate { ..best, gain }, is_better)
      prove total_gain(candidates.items()) == total_gain(rest) + gain
      proof recount_is_kept(
        candidates.items(),
        rest,
        best,
        Candidate { ..best, gain },
        values,
        traces,
        unchecked,
        suggestions,
      )
    }
  }

  proof no_gain_is_exhaustive(values, traces, unchecked, suggestions, hidden)
  suggestions
}

// Adds each trace to the tally, and lists the leftovers in the order that breaks ties.
fn all_leftovers(traces: [Trace], hidden: Patterns, edit tally: Tally) -> List<Offered> {
  proved require every trace in traces { branches_point_back(trace.steps) }
  proved require tally.is_of(traces) and tally.gains.is_empty() and tally.covered.is_empty()
  claim are_values_of(result, traces, traces.size, hidden.texts) and are_counted(result, tally)
  claim tally.is_of(traces)
    and tally.covered.is_empty()
    and identical(tally.unchecked, old tally.unchecked)

  var values = List<Offered>()
  for index, trace in traces {
    invariant are_values_of(values, traces, index, hidden.texts)
    invariant tally.gains.size == index and tally.is_of(traces) and tally.covered.is_empty()

    found = dependencies.find(trace.steps)
    var is_wanted = List.filled(trace.steps.size, false)

    // Asserting a value in a quarantined test would check nothing, so none of its steps is wanted.
    if not trace.is_quarantined {
      worthy = leftovers.find_worth_suggesting(trace.steps, found, hidden, edit is_wanted)
      values.append(worthy.map(leftover => Offered { trace: index, leftover }))
    }

    tally.add(traces, found.inputs, is_wanted)
  }

  values
}

// Suggests a value, and covers all that's behind it.
fn suggest(
  value: Offered,
  traces: [Trace],
  edit tally: Tally,
  earlier: ProofOnly<List<Suggestion>>,
) -> Suggestion {
  proved require value.trace < traces.size and value.leftover.is_in(traces[value.trace].steps)
  proved require tally.has_count(value.trace, value.leftover.step)
  proved require tally.is_of(traces) and tally.follows(tally.unchecked.keys(), earlier)
  claim is_suggestion_of(result, value, traces, tally.unchecked.keys(), earlier)
  claim tally.is_of(traces) and tally.is_same_suite(old tally)
  claim tally.follows(tally.unchecked.keys(), earlier + [result])

  covers = tally.find_uncovered_behind(traces, value.trace, value.leftover.step)
  tally.mark_covered(traces, covers)
  steps = traces[value.trace].steps
  step = value.leftover.step
  Suggestion {
    location: value.leftover.location(steps),
    written_by: Run { trace: value.trace, step, statement: steps[step].statement },
    covers,
  }
}
