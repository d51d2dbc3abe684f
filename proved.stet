// Proves that adding an assertion never shrinks the set of checked statements. The package's users
// can't import this file.

import ./analysis/meaning {
  checks, depends_on, has_bearing, is_checked, is_latest_write, is_run_of,
}
import ./unchecked { Step, Trace, analyze }

// Where a step ends up when another is inserted at `gap`.
spec fn moved(at: Int, gap: Int) -> Int {
  if at < gap { at } else { at + 1 }
}

// Whether a step is as it was, except that its branch is renumbered, and it may now be an
// assertion.
spec fn is_kept(before: Step, after: Step, gap: Int) -> Bool {
  after.statement == before.statement
    and after.is_test_code == before.is_test_code
    and after.reads == before.reads
    and after.writes == before.writes
    and (after.is_assertion or not before.is_assertion)
    and if before.branch is some(from) { after.branch is some(to) and to == moved(from, gap) }
}

// Whether a trace has all of its old steps, around a new one at `gap` that overwrites nothing that
// the later ones read. If the gap is at the end, then any steps may follow, or none.
pub spec fn is_extended(before: [Step], after: [Step], gap: Int) -> Bool {
  0 <= gap <= before.size and every at, step in before {
    moved(at, gap) < after.size
      and is_kept(step, after[moved(at, gap)], gap)
      and every location in step.reads { at < gap or not after[gap].writes.has(location) }
  }
}

// Each old test may gain an assertion at its own gap, and new tests may follow the old ones.
pub proof fn adding_an_assertion_loses_nothing(
  before: List<Trace>,
  after: List<Trace>,
  gaps: [Int],
) {
  require gaps.size == before.size and before.size <= after.size
  require every index, trace in before { is_extended(trace.steps, after[index].steps, gaps[index]) }
  claim if analyze(before) returns first and analyze(after) returns second {
    every statement in first.checked { second.checked.has(statement) }
  }

  prove every index, trace in before {
    every statement: Text {
      if checks(trace.steps, statement) { checks(after[index].steps, statement) }
    }
  } by {
    checks_are_kept(trace.steps, after[index].steps, gaps[index])
  }
}

proof fn checks_are_kept(before: [Step], after: [Step], gap: Int) {
  require is_extended(before, after, gap)
  claim every statement: Text {
    if checks(before, statement) { checks(after, statement) }
  }

  prove every at in 0..before.size {
    if has_bearing(before, at) { has_bearing(after, moved(at, gap)) }
  } by {
    bearing_is_kept(before, after, gap, at)
  }
}

proof fn bearing_is_kept(before: [Step], after: [Step], gap: Int, at: Int) {
  require is_extended(before, after, gap) and has_bearing(before, at)
  claim has_bearing(after, moved(at, gap))
  decreases before.size - at

  prove every later in at + 1..before.size {
    if depends_on(before, later, at) and has_bearing(before, later) {
      depends_on(after, moved(later, gap), moved(at, gap)) and has_bearing(after, moved(later, gap))
    }
  } by {
    dependency_is_kept(before, after, gap, later, at)
    bearing_is_kept(before, after, gap, later)
  }
}

proof fn dependency_is_kept(before: [Step], after: [Step], gap: Int, later: Int, earlier: Int) {
  require is_extended(before, after, gap) and depends_on(before, later, earlier)
  claim depends_on(after, moved(later, gap), moved(earlier, gap))

  prove every location in before[later].reads {
    if is_latest_write(before, location, earlier, later) {
      is_latest_write(after, location, moved(earlier, gap), moved(later, gap))
    }
  } by {
    prove every between in moved(earlier, gap) + 1..moved(later, gap) {
      not after[between].writes.has(location)
    } by {
      if between != gap {
        spec was = if between < gap { between } else { between - 1 }
        prove is_kept(before[was], after[between], gap)
      }
    }
  }
}
