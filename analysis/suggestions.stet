// Chooses the leftover values whose checking would cover the most.

import ./chunks { are_in_blocks, block_size, count_new, cover }
import ./leftovers { Leftover }
import ./meaning { branches_point_back }
import ./trace { Run, Trace }

// Says to assert `location` at the end of the test that `written_by` is in.
pub data Suggestion {
  location: Text,
  written_by: Run,

  // The unchecked statements that this would check, apart from those that earlier suggestions do.
  // They're in the order that they first ran.
  covers: List<Text>,
}

// A leftover's position, and how many statements it would have covered when it was last counted.
data Candidate { index: Size, gain: Int }

fn is_better(a: Candidate, b: Candidate) -> Bool {
  a.gain > b.gain or (a.gain == b.gain and a.index < b.index)
}

pub fn choose(traces: [Trace], unchecked: [Text]) -> List<Suggestion> {
  proved require every trace in traces { branches_point_back(trace.steps) }

  numbered = Set.of(unchecked)
  var values = List<Leftover>()
  for index, trace in traces {
    invariant every value in values {
      are_in_blocks(value.behind, unchecked.size.ceil_div(block_size))
    }

    values.append(leftovers.find(index, trace.steps, numbered))
  }

  var covered = List.filled(unchecked.size.ceil_div(block_size), u64(0))
  var candidates = Heap<Candidate>(), suggestions = List<Suggestion>()
  for index, value in values {
    candidates.push(Candidate { index, gain: count_new(value.behind, covered) }, is_better)
  }

  // A gain can only fall, so the best candidate is the true best if its own count is up to date.
  while candidates.pop(is_better) is some(best) {
    value = values[best.index]
    gain = count_new(value.behind, covered)
    if gain == best.gain {
      statement = traces[value.trace].steps[value.step].statement
      suggestions.push(Suggestion {
        location: value.location,
        written_by: Run { trace: value.trace, step: value.step, statement },
        covers: cover(edit covered, value.behind).map(number => unchecked[number]),
      })
    } else if gain > 0 {
      candidates.push(Candidate { ..best, gain }, is_better)
    }
  }

  suggestions
}
