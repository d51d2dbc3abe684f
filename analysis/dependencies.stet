// Finds the earlier steps that each step of a trace depends on directly.

import ./meaning {
  branches_point_back, depends_on, is_latest_write, is_written_before, reads_from_outside,
}
import ./trace { Step }

// What one step depends on. A source is listed once for each read or branch that leads to it.
pub data Inputs { sources: List<Size>, is_from_outside: Bool }

pub data Dependencies {
  // This has an item for each step.
  inputs: List<Inputs>,

  // The step whose value each location holds when the trace ends.
  last_writers: Map<Text, Size>,
}

pub spec fn are_inputs_of(inputs: [Inputs], steps: [Step]) -> Bool {
  inputs.size == steps.size and every at, each in inputs { is_inputs_of(each, steps, at) }
}

pub spec fn is_inputs_of(inputs: Inputs, steps: [Step], at: Int) -> Bool {
  (every source in inputs.sources { depends_on(steps, at, source) })
    and (every source in 0..steps.size {
      if depends_on(steps, at, source) { inputs.sources.has(source) }
    })
    and inputs.is_from_outside == reads_from_outside(steps, at)
}

// Whether the map has the latest write before `end` of every location that has one.
pub spec fn are_last_writers(writers: Map<Text, Size>, steps: [Step], end: Int) -> Bool {
  (every location, writer in writers { is_latest_write(steps, location, writer, end) })
    and every at, step in steps {
      if at < end {
        every location in step.writes { writers.has(location) }
      }
    }
}

pub fn find(steps: [Step]) -> Dependencies {
  proved require branches_point_back(steps)
  claim are_inputs_of(result.inputs, steps)
  claim are_last_writers(result.last_writers, steps, steps.size)

  var inputs = List<Inputs>(), last_writers = Map<Text, Size>()
  inputs.reserve(steps.size)
  for at, step in steps {
    invariant inputs.size == at and every done, each in inputs { is_inputs_of(each, steps, done) }

    // The map only knows of earlier steps, so a step never reads its own write.
    invariant are_last_writers(last_writers, steps, at)

    inputs.push(inputs_of(steps, at, last_writers))
    record_writes(edit last_writers, step.writes, at)
  }

  Dependencies { inputs, last_writers }
}

fn inputs_of(steps: [Step], at: Size, last_writers: Map<Text, Size>) -> Inputs {
  proved require at < steps.size and branches_point_back(steps)
  proved require are_last_writers(last_writers, steps, at)
  claim is_inputs_of(result, steps, at)

  step = steps[at]
  var sources = step.reads.filter_map(location => last_writers.get(location))
  is_from_outside = sources.size < step.reads.size

  // The map has a location just if it was written, and then has its latest write.
  prove every location in step.reads {
    last_writers.has(location) == is_written_before(steps, location, at)
  }

  prove is_from_outside == any location in step.reads { not last_writers.has(location) }

  if step.branch is some(branch) { sources.push(branch) }
  Inputs { sources, is_from_outside }
}

fn record_writes(edit last_writers: Map<Text, Size>, writes: [Text], at: Size) {
  claim every location: Text {
    last_writers.get(location)
      == if writes.has(location) { some(at) } else { (old last_writers).get(location) }
  }

  for location in writes { last_writers[location] = at }
}

// One move of a backward pass: gives a mark to each of a step's sources, unless that source has one
// that costs no more.
pub fn pass_back<Mark: Plain + Equal>(
  edit marks: List<Mark?>,
  sources: [Size],
  mark: Mark,
  cost: pure fn(Mark) -> Int,
) {
  proved require every source in sources { source < marks.size }
  claim marks.size == old marks.size
  claim every source in sources { marks[source] is some(known) and cost(known) <= cost(mark) }
  claim every at, each in marks {
    each == (old marks)[at]
      or (each == mark
        and sources.has(at)
        and if (old marks)[at] is some(known) { cost(mark) < cost(known) })
  }

  for source in sources {
    if marks[source] is some(known) and cost(known) <= cost(mark) { continue }
    marks[source] = mark
  }
}
