// Why a step keeps its bearing on an assertion when another assertion is added.

part of proved

import /analysis/meaning { checks, depends_on, has_bearing }

proof fn suite_keeps_its_checks(before: [Trace], after: [Trace], gaps: [Int]) {
  require gaps.size == before.size and before.size <= after.size
  require every index, trace in before { is_extended(trace.steps, after[index].steps, gaps[index]) }
  claim every index, trace in before {
    every statement: Text {
      if checks(trace.steps, statement) { checks(after[index].steps, statement) }
    }
  } by {
    checks_are_kept(trace.steps, after[index].steps, gaps[index])
  }
}

proof fn checks_are_kept(before: [Step], after: [Step], gap: Int) {
  require is_extended(before, after, gap)
  claim every statement: Text {
    if checks(before, statement) { checks(after, statement) }
  }

  prove every at in 0..before.size {
    if has_bearing(before, at) { has_bearing(after, moved(at, gap)) }
  } by {
    bearing_is_kept(before, after, gap, at)
  }
}

proof fn bearing_is_kept(before: [Step], after: [Step], gap: Int, at: Int) {
  require is_extended(before, after, gap) and has_bearing(before, at)
  claim has_bearing(after, moved(at, gap))
  decreases before.size - at

  prove every later in at + 1..before.size {
    if depends_on(before, later, at) and has_bearing(before, later) {
      has_bearing(after, moved(at, gap))
    }
  } by {
    dependency_is_kept(before, after, gap, later, at)
    bearing_is_kept(before, after, gap, later)
  }
}

// A dependency is kept, unless the new assertion has checked the value itself.
proof fn dependency_is_kept(before: [Step], after: [Step], gap: Int, later: Int, earlier: Int) {
  require is_extended(before, after, gap) and depends_on(before, later, earlier)
  claim depends_on(after, moved(later, gap), moved(earlier, gap))
    or (earlier < gap <= later and after[gap].is_assertion and depends_on(after, gap, earlier))

  prove every location in before[later].reads {
    if is_latest_write(before, location, earlier, later) {
      if earlier < gap <= later and after[gap].writes.has(location) {
        after[gap].is_assertion and depends_on(after, gap, earlier)
      } else {
        is_latest_write(after, location, moved(earlier, gap), moved(later, gap))
      }
    }
  } by {
    prove every between in moved(earlier, gap) + 1..moved(later, gap) {
      between == gap or not after[between].writes.has(location)
    } by {
      if between != gap {
        spec was = if between < gap { between } else { between - 1 }
        prove is_kept(before[was], after[between], gap)
      }
    }
  }
}
