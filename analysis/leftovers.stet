// The values that a test leaves behind, and which of them are worth suggesting.
//
// `find_worth_suggesting` serves the suggestions, which ask what each value has behind it. The
// reasons and the summary ask which value each step ends up in, and last_reached.stet serves those.
// The two passes are apart because this one keeps only a flag for each step, where that keeps a
// Leftover.

import ./dependencies { Dependencies, are_inputs_of, are_last_writers }
import ./meaning { depends_on, derives_from, is_behind, is_first_leftover, leaves_value }
import ./patterns { Patterns }
import ./trace { Step }

// A value that a location still holds when its test ends, as the step that wrote it and a position
// in that step's writes. Many steps may reach it, so it holds no copy of the location's name.
pub data Leftover { step: Size, position: Size }

pub spec fn Leftover.is_in(self, steps: [Step]) -> Bool {
  @step < steps.size and @position < steps[@step].writes.size
}

// Whether this is the first of its step's writes that's left over and isn't hidden.
pub spec fn Leftover.is_first_visible(self, steps: [Step], hidden: [Text]) -> Bool {
  @is_in(steps) and is_first_leftover(steps, steps[@step].writes[@position], @step, hidden)
}

pub fn Leftover.location(self, steps: [Step]) -> Str {
  proved require @is_in(steps)

  steps[@step].writes[@position]
}

// Returns the first of a step's writes that's left over and isn't hidden.
pub fn find_visible(
  steps: [Step],
  at: Size,
  last_writers: Map<Text, Size>,
  hidden: Patterns,
) -> Leftover? {
  proved require at < steps.size and are_last_writers(last_writers, steps, steps.size)
  claim (result is not none) == leaves_value(steps, at, hidden.texts)
  claim if result is some(leftover) {
    leftover.step == at and leftover.is_first_visible(steps, hidden.texts)
  }

  writes = steps[at].writes
  position = try writes.find_where(each => last_writers[each] == at and not hidden.matches(each))
  Leftover { step: at, position }
}

// Whether these are leftovers of this trace, latest first.
pub spec fn are_leftovers_of(leftovers: [Leftover], steps: [Step], hidden: [Text]) -> Bool {
  every at, each in leftovers {
    each.is_first_visible(steps, hidden)
      and every before in 0..at { leftovers[before].step > each.step }
  }
}

pub spec fn feeds_one_of(leftovers: [Leftover], steps: [Step], at: Int) -> Bool {
  any each in leftovers { derives_from(steps, each.step, at) }
}

// Whether all that a wanted step depends on is wanted too, for the steps from `from` on.
pub spec fn is_closed(is_wanted: [Bool], steps: [Step], from: Int) -> Bool {
  is_wanted.size == steps.size and every later, wanted in is_wanted {
    every at in 0..later {
      if later >= from and wanted and depends_on(steps, later, at) { is_wanted[at] }
    }
  }
}

// Returns a trace's leftover values that aren't hidden, latest first, and marks them and all that
// they depend on as wanted. A value is left out if it fed another of them, since checking that
// covers at least as much.
pub fn find_worth_suggesting(
  steps: [Step],
  found: Dependencies,
  hidden: Patterns,
  edit is_wanted: List<Bool>,
) -> List<Leftover> {
  proved require are_inputs_of(found.inputs, steps)
  proved require are_last_writers(found.last_writers, steps, steps.size)
  proved require is_wanted.size == steps.size and every wanted in is_wanted { not wanted }
  claim are_leftovers_of(result, steps, hidden.texts) and is_closed(is_wanted, steps, 0)
  claim every each in result { is_wanted[each.step] }
  claim every at in 0..steps.size {
    if leaves_value(steps, at, hidden.texts) { feeds_one_of(result, steps, at) }
  }

  var leftovers = List<Leftover>()
  for at in reverse 0..steps.size {
    invariant are_leftovers_of(leftovers, steps, hidden.texts) and is_closed(is_wanted, steps, at)
    invariant every each in leftovers { each.step >= at and is_wanted[each.step] }

    invariant every step, wanted in is_wanted {
      if wanted { feeds_one_of(leftovers, steps, step) }
    }

    // No value that could be suggested has been passed over.
    invariant every done in at..steps.size {
      if leaves_value(steps, done, hidden.texts) { is_wanted[done] }
    }

    if not is_wanted[at] {
      leftover = find_visible(steps, at, found.last_writers, hidden) else continue
      leftovers.push(leftover)
      is_wanted[at] = true
    }

    prove feeds_one_of(leftovers, steps, at)
    prove every source in found.inputs[at].sources { feeds_one_of(leftovers, steps, source) }
    want(edit is_wanted, found.inputs[at].sources)
  }

  leftovers
}

fn want(edit is_wanted: List<Bool>, sources: [Size]) {
  proved require every source in sources { source < is_wanted.size }
  claim is_wanted.size == old is_wanted.size
  claim every at, wanted in is_wanted { wanted == ((old is_wanted)[at] or sources.has(at)) }

  for source in sources { is_wanted[source] = true }
}

pub proof fn statement_stays_behind(steps: [Step], later: Int, at: Int, statement: Text) {
  require derives_from(steps, later, at) and is_behind(steps, statement, at)
  claim is_behind(steps, statement, later)
  decreases later - at

  prove every next in at + 1..later + 1 {
    if depends_on(steps, next, at) and derives_from(steps, later, next) {
      is_behind(steps, statement, later)
    }
  } by {
    statement_stays_behind(steps, later, next, statement)
  }
}
