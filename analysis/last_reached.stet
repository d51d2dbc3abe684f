// Finds the last leftover value that each step of a trace wrote or influenced.
//
// This serves the reasons, which name that value, and the summary, which asks whether a step of a
// quarantined test has one. The suggestions don't need to know which value a step reaches, so they
// use the lighter pass in leftovers.stet.

import ./dependencies { Dependencies, are_inputs_of, are_last_writers, pass_back }
import ./leftovers { Leftover, find_visible }
import ./meaning { depends_on, derives_from, is_last_reached, leaves_value, reaches_value }
import ./patterns { Patterns }
import ./trace { Step }

// Whether this is the latest value that a step wrote or influenced, of those that aren't hidden.
pub spec fn is_last_leftover_of(
  leftover: Leftover?,
  steps: [Step],
  at: Int,
  hidden: [Text],
) -> Bool {
  found = leftover else return not reaches_value(steps, at, hidden)
  found.is_in(steps)
    and is_last_reached(steps, at, found.step, steps[found.step].writes[found.position], hidden)
}

// A step only influences later ones, so one backward pass settles them all.
pub fn find(steps: [Step], found: Dependencies, hidden: Patterns) -> List<Leftover?> {
  proved require are_inputs_of(found.inputs, steps)
  proved require are_last_writers(found.last_writers, steps, steps.size)
  claim result.size == steps.size
    and every at, leftover in result { is_last_leftover_of(leftover, steps, at, hidden.texts) }

  var reached: List<Leftover?> = List.filled(steps.size, none)
  for at in reverse 0..steps.size {
    invariant are_real(reached, steps, hidden.texts)
      and are_passed_back(reached, steps, at, hidden.texts)

    if reached[at] is none {
      reached[at] = find_visible(steps, at, found.last_writers, hidden)
    }

    leftover = reached[at] else continue

    // The later write wins.
    pass_back(edit reached, found.inputs[at].sources, leftover, cost: each => -each.step)
  }

  prove every at, leftover in reached {
    is_last_leftover_of(leftover, steps, at, hidden.texts)
  } by {
    prove every writer in 0..steps.size {
      if derives_from(steps, writer, at) and leaves_value(steps, writer, hidden.texts) {
        is_as_late(leftover, writer)
      }
    } by {
      none_is_later(reached, steps, at, writer, hidden.texts)
    }
  }

  reached
}

spec fn is_as_late(leftover: Leftover?, step: Int) -> Bool {
  leftover is some(known) and known.step >= step
}

// Whether each step that has a leftover really reaches it.
spec fn are_real(reached: [Leftover?], steps: [Step], hidden: [Text]) -> Bool {
  reached.size == steps.size and every at, each in reached {
    if each is some(leftover) {
      leftover.is_first_visible(steps, hidden) and derives_from(steps, leftover.step, at)
    }
  }
}

// Whether each step from `from` on has a leftover if it leaves a value, and has passed it back.
spec fn are_passed_back(reached: [Leftover?], steps: [Step], from: Int, hidden: [Text]) -> Bool {
  reached.size == steps.size and every later, each in reached {
    later < from
      or if each is some(leftover) {
        every at in 0..later {
          if depends_on(steps, later, at) { is_as_late(reached[at], leftover.step) }
        }
      } else {
        not leaves_value(steps, later, hidden)
      }
  }
}

proof fn none_is_later(reached: [Leftover?], steps: [Step], at: Int, writer: Int, hidden: [Text]) {
  require are_real(reached, steps, hidden) and are_passed_back(reached, steps, 0, hidden)
  require 0 <= at < steps.size
    and derives_from(steps, writer, at)
    and leaves_value(steps, writer, hidden)
  claim is_as_late(reached[at], writer)
  decreases writer - at

  prove every next in at + 1..writer + 1 {
    if depends_on(steps, next, at) and derives_from(steps, writer, next) {
      is_as_late(reached[at], writer)
    }
  } by {
    none_is_later(reached, steps, next, writer, hidden)
  }
}
