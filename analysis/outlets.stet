// Finds the leftover value that each step of a trace ends up in.

import ./dependencies { Dependencies, are_inputs_of, are_last_writers }
import ./leftovers { find_visible }
import ./meaning { is_last_reached, reaches_value }
import ./trace { Step }

// A leftover value, as the step that wrote it and a position in that step's writes. Many steps may
// share it, so it holds no copy of the location's name.
pub data Outlet { step: Size, position: Size }

// Whether this is the latest value that a step wrote or influenced, of those that aren't hidden.
pub spec fn is_outlet_of(outlet: Outlet?, steps: [Step], at: Int, hidden: [Text]) -> Bool {
  found = outlet else return not reaches_value(steps, at, hidden)
  found.step < steps.size
    and found.position < steps[found.step].writes.size
    and is_last_reached(steps, at, found.step, steps[found.step].writes[found.position], hidden)
}

// A step only influences later ones, so one backward pass settles them all.
pub fn find(steps: [Step], found: Dependencies, hidden: [Text]) -> List<Outlet?> {
  proved require are_inputs_of(found.inputs, steps)
  proved require are_last_writers(found.last_writers, steps, steps.size)
  claim result.size == steps.size
    and every at, outlet in result { is_outlet_of(outlet, steps, at, hidden) }

  var outlets: List<Outlet?> = List.filled(steps.size, none)
  for at in reverse 0..steps.size {
    if outlets[at] is none
        and find_visible(steps, at, found.last_writers, hidden) is some(position) {
      outlets[at] = Outlet { step: at, position }
    }

    outlet = outlets[at] else continue
    offer(edit outlets, found.inputs[at].sources, outlet)
  }

  outlets
}

// Gives this outlet to each source that has none as late.
fn offer(edit outlets: List<Outlet?>, sources: [Size], outlet: Outlet) {
  proved require every source in sources { source < outlets.size }

  for source in sources {
    if outlets[source] is some(known) and known.step >= outlet.step { continue }
    outlets[source] = outlet
  }
}
