// Chooses the leftover values whose checking would cover the most.

part proofs/suggestions

import ./chunks { are_in_blocks, block_size, count_new, cover, is_covered, is_new, new_numbers }
import ./leftovers {
  Leftover, chunks_have_what_is_behind, is_described, stand_in_has_statement, stands_for,
}
import ./meaning {
  are_best_in_turn, are_exhaustive, branches_point_back, has_no_repeats, is_behind, is_best,
  is_first_leftover, is_promised, is_step_of, leaves_value, outranks, would_cover,
}
import ./proofs/counting { count_is_at_most }
import ./trace { Run, Step, Trace }

// Says to assert `location` at the end of the test that `written_by` is in.
pub data Suggestion {
  location: Text,
  written_by: Run,

  // The unchecked statements that this would check, apart from those that earlier suggestions do.
  // They're in the order that they first ran.
  covers: List<Text>,
}

// A leftover's position, and how many statements it would have covered when it was last counted.
data Candidate { index: Size, gain: Int }

fn is_better(a: Candidate, b: Candidate) -> Bool {
  a.gain > b.gain or (a.gain == b.gain and a.index < b.index)
}

pub fn choose(traces: [Trace], unchecked: [Text]) -> List<Suggestion> {
  proved require every trace in traces { branches_point_back(trace.steps) }
  proved require has_no_repeats(unchecked)
  claim are_best_in_turn(result, traces, unchecked) and are_exhaustive(result, traces, unchecked)

  values = all_leftovers(traces, unchecked)
  var covered = List.filled(unchecked.size.ceil_div(block_size), u64(0))
  var candidates = Heap<Candidate>(), suggestions = List<Suggestion>()

  // Each pass below takes at least 1 from the candidates' total gain, so the passes never run out
  // before the candidates do. Counting them lets a caller's build see that the loop ends.
  var passes_left: i128 = 0
  proof zero_has_no_bits()
  for index, value in values {
    invariant passes_left == total_gain(candidates.items())
      and 0 <= passes_left <= index * Int.max_value()
    invariant are_candidates(candidates.items(), values[..index], traces, unchecked, suggestions)

    proof new_numbers_are_gain(value, traces, unchecked, covered, suggestions)
    gain = count_new(value.behind, covered)
    candidates.push(Candidate { index, gain }, is_better)
    passes_left += gain
  }

  // A gain can only fall, so the best candidate is the true best if its own count is up to date.
  while passes_left > 0 and candidates.pop(is_better) is some(best) {
    invariant is_heap(candidates.items(), is_better)
    invariant are_candidates(candidates.items(), values, traces, unchecked, suggestions)

    // The suggestions so far are right, and `covered` has just what they promised.
    invariant are_best_in_turn(suggestions, traces, unchecked)
    invariant has_promised(covered, unchecked, suggestions)
    invariant passes_left >= total_gain(candidates.items())
    decreases passes_left

    passes_left -= 1

    // The pop took out just one candidate.
    spec rest = candidates.items()
    prove are_candidates(rest + [best], values, traces, unchecked, suggestions)

    value = values[best.index]
    proof new_numbers_are_gain(value, traces, unchecked, covered, suggestions)
    gain = count_new(value.behind, covered)
    if gain == best.gain {
      suggestion = suggest(value, traces, unchecked, edit covered, proof_only(suggestions))
      proof best_candidate_is_best(suggestion, best, rest, values, traces, unchecked, suggestions)
      proof gains_fall(values, best.index, traces, unchecked, suggestions, suggestion)
      suggestions.push(suggestion)
    } else if gain > 0 {
      candidates.push(Candidate { ..best, gain }, is_better)
      proof recount_is_kept(
        candidates.items(),
        rest,
        best,
        Candidate { ..best, gain },
        values,
        traces,
        unchecked,
        suggestions,
      )
    }
  }

  proof no_gain_is_exhaustive(values, traces, unchecked, suggestions)
  suggestions
}

// Lists the leftovers that are worth asserting, in the order that breaks ties.
fn all_leftovers(traces: [Trace], unchecked: [Text]) -> List<Leftover> {
  proved require every trace in traces { branches_point_back(trace.steps) }
  proved require has_no_repeats(unchecked)
  claim are_values_of(result, traces, unchecked, traces.size)

  numbered = Set.of(unchecked)
  prove numbered.keys() == unchecked
  var values = List<Leftover>()
  for index, trace in traces {
    invariant are_values_of(values, traces, unchecked, index)

    values.append(leftovers.find(index, trace.steps, numbered))
  }

  values
}

// Suggests a value, and marks all that's behind it as covered.
fn suggest(
  value: Leftover,
  traces: [Trace],
  unchecked: [Text],
  edit covered: List<u64>,
  earlier: ProofOnly<List<Suggestion>>,
) -> Suggestion {
  proved require is_value_of(value, traces, unchecked) and has_promised(covered, unchecked, earlier)
  claim is_suggestion_of(result, value, traces, unchecked, earlier)
  claim has_promised(covered, unchecked, earlier + [result])

  proof new_numbers_are_gain(value, traces, unchecked, covered, earlier)
  proof chunks_have_what_is_behind(value, traces[value.trace].steps, unchecked, covered.size)
  statement = traces[value.trace].steps[value.step].statement
  Suggestion {
    location: value.location,
    written_by: Run { trace: value.trace, step: value.step, statement },
    covers: cover(edit covered, value.behind).map(number => unchecked[number]),
  }
}
