// Finds the leftover value that each step of a trace ends up in.

import ./dependencies { Dependencies, are_inputs_of, are_last_writers }
import ./leftovers { find_visible }
import ./meaning {
  depends_on, is_first_leftover, is_last_reached, leaves_value, reaches_value, derives_from,
}
import ./patterns { Patterns }
import ./trace { Step }

// A leftover value, as the step that wrote it and a position in that step's writes. Many steps may
// share it, so it holds no copy of the location's name.
pub data Outlet { step: Size, position: Size }

pub spec fn Outlet.is_in(self, steps: [Step]) -> Bool {
  @step < steps.size and @position < steps[@step].writes.size
}

pub fn Outlet.location(self, steps: [Step]) -> Str {
  proved require @is_in(steps)

  steps[@step].writes[@position]
}

// Whether this is the latest value that a step wrote or influenced, of those that aren't hidden.
pub spec fn is_outlet_of(outlet: Outlet?, steps: [Step], at: Int, hidden: [Text]) -> Bool {
  found = outlet else return not reaches_value(steps, at, hidden)
  found.is_in(steps)
    and is_last_reached(steps, at, found.step, steps[found.step].writes[found.position], hidden)
}

// A step only influences later ones, so one backward pass settles them all.
pub fn find(steps: [Step], found: Dependencies, hidden: Patterns) -> List<Outlet?> {
  proved require are_inputs_of(found.inputs, steps)
  proved require are_last_writers(found.last_writers, steps, steps.size)
  claim result.size == steps.size
    and every at, outlet in result { is_outlet_of(outlet, steps, at, hidden.texts) }

  var outlets: List<Outlet?> = List.filled(steps.size, none)
  for at in reverse 0..steps.size {
    invariant are_real(outlets, steps, hidden.texts)
      and are_passed_back(outlets, steps, at, hidden.texts)

    if outlets[at] is none
        and find_visible(steps, at, found.last_writers, hidden) is some(position) {
      outlets[at] = Outlet { step: at, position }
    }

    outlet = outlets[at] else continue
    offer(edit outlets, found.inputs[at].sources, outlet)
  }

  prove every at, outlet in outlets { is_outlet_of(outlet, steps, at, hidden.texts) } by {
    prove every writer in 0..steps.size {
      if derives_from(steps, writer, at) and leaves_value(steps, writer, hidden.texts) {
        is_as_late(outlet, writer)
      }
    } by {
      outlet_is_latest(outlets, steps, at, writer, hidden.texts)
    }
  }

  outlets
}

// Gives this outlet to each source that has none as late.
fn offer(edit outlets: List<Outlet?>, sources: [Size], outlet: Outlet) {
  proved require every source in sources { source < outlets.size }
  claim outlets.size == old outlets.size
  claim every source in sources { is_as_late(outlets[source], outlet.step) }
  claim every at, each in outlets {
    each == (old outlets)[at]
      or (each == outlet and sources.has(at) and not is_as_late((old outlets)[at], outlet.step))
  }

  for source in sources {
    if outlets[source] is some(known) and known.step >= outlet.step { continue }
    outlets[source] = outlet
  }
}

spec fn is_as_late(outlet: Outlet?, step: Int) -> Bool {
  outlet is some(known) and known.step >= step
}

// Whether each step that has an outlet really reaches it.
spec fn are_real(outlets: [Outlet?], steps: [Step], hidden: [Text]) -> Bool {
  outlets.size == steps.size and every at, each in outlets {
    if each is some(outlet) {
      outlet.is_in(steps)
        and derives_from(steps, outlet.step, at)
        and is_first_leftover(
          steps,
          steps[outlet.step].writes[outlet.position],
          outlet.step,
          hidden,
        )
    }
  }
}

// Whether each step from `from` on has an outlet if it leaves a value, and has passed it back.
spec fn are_passed_back(outlets: [Outlet?], steps: [Step], from: Int, hidden: [Text]) -> Bool {
  outlets.size == steps.size and every later, each in outlets {
    later < from
      or if each is some(outlet) {
        every at in 0..later {
          if depends_on(steps, later, at) { is_as_late(outlets[at], outlet.step) }
        }
      } else {
        not leaves_value(steps, later, hidden)
      }
  }
}

proof fn outlet_is_latest(outlets: [Outlet?], steps: [Step], at: Int, writer: Int, hidden: [Text]) {
  require are_real(outlets, steps, hidden) and are_passed_back(outlets, steps, 0, hidden)
  require 0 <= at < steps.size
    and derives_from(steps, writer, at)
    and leaves_value(steps, writer, hidden)
  claim is_as_late(outlets[at], writer)
  decreases writer - at

  prove every next in at + 1..writer + 1 {
    if depends_on(steps, next, at) and derives_from(steps, writer, next) {
      is_as_late(outlets[at], writer)
    }
  } by {
    outlet_is_latest(outlets, steps, next, writer, hidden)
  }
}
