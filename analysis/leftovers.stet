// Finds the values that a test leaves behind, and the unchecked statements behind each of them.
//
// A backward search from each value would take quadratic time when many share one long history, as
// a loop's results do. So the statements go forward instead, 64 at a time, as the bits of a word.

import ./dependencies { Dependencies, are_inputs_of, are_last_writers }
import ./meaning { branches_point_back, depends_on, is_behind, is_first_leftover, leaves_value }
import ./trace { Step }

pub const block_size = 64

// Some of the statements whose numbers are in one block. Bit b stands for block * block_size + b.
pub data Chunk { block: Size, bits: u64 }

// A value that a location still holds when its test ends. `step` is the one that wrote it.
pub data Leftover { trace: Size, step: Size, location: Text, behind: List<Chunk> = [] }

data Edge { source: Size, target: Size }

// A step that ran an unchecked statement, and that statement's bit in its block.
data Seed { step: Size, bit: u64 }

// Returns a trace's leftover values, latest first. A statement's number is its position in
// `unchecked`. A value is left out if it has no such statement behind it, or if it fed another
// leftover, since checking that one covers at least as much.
pub fn find(trace: Size, steps: [Step], unchecked: Set<Text>) -> List<Leftover> {
  proved require branches_point_back(steps)

  found = dependencies.find(steps)
  var is_wanted = List.filled(steps.size, false)
  var leftovers = last_values(trace, steps, found, edit is_wanted)
  edges = edges_into(is_wanted, found)
  var words = List.filled(steps.size, u64(0))
  for block, seeds in seeds_by_block(steps, is_wanted, unchecked) {
    spread(edit words, seeds, edges)
    for edit leftover in leftovers {
      bits = words[leftover.step]
      if bits != 0 { leftover.behind.push(Chunk { block, bits }) }
    }
  }

  leftovers.retain(leftover => not leftover.behind.is_empty())
  leftovers
}

// Whether these are leftovers of this trace, latest first.
pub spec fn are_leftovers_of(leftovers: [Leftover], trace: Int, steps: [Step]) -> Bool {
  every at, each in leftovers {
    each.trace == trace
      and is_first_leftover(steps, each.location, each.step)
      and every before in 0..at { leftovers[before].step > each.step }
  }
}

// Whether one step is no earlier than another, and has all that's behind that one behind it too.
pub spec fn stands_for(steps: [Step], later: Int, at: Int) -> Bool {
  at <= later and every statement: Text {
    if is_behind(steps, statement, at) { is_behind(steps, statement, later) }
  }
}

spec fn is_stood_for(leftovers: [Leftover], steps: [Step], at: Int) -> Bool {
  any each in leftovers { stands_for(steps, each.step, at) }
}

// Whether all that a wanted step depends on is wanted too, for the steps from `from` on.
spec fn is_closed(is_wanted: [Bool], steps: [Step], from: Int) -> Bool {
  is_wanted.size == steps.size and every later, wanted in is_wanted {
    every at in 0..later {
      if later >= from and wanted and depends_on(steps, later, at) { is_wanted[at] }
    }
  }
}

// Returns the leftovers that fed no other, and marks them and all that they depend on as wanted.
fn last_values(
  trace: Size,
  steps: [Step],
  found: Dependencies,
  edit is_wanted: List<Bool>,
) -> List<Leftover> {
  proved require are_inputs_of(found.inputs, steps)
  proved require are_last_writers(found.last_writers, steps, steps.size)
  proved require is_wanted.size == steps.size and every wanted in is_wanted { not wanted }
  claim are_leftovers_of(result, trace, steps) and is_closed(is_wanted, steps, 0)
  claim every each in result { is_wanted[each.step] and each.behind.size == 0 }
  claim every at in 0..steps.size {
    if leaves_value(steps, at) { is_stood_for(result, steps, at) }
  }

  var leftovers = List<Leftover>()
  for at in reverse 0..steps.size {
    invariant are_leftovers_of(leftovers, trace, steps) and is_closed(is_wanted, steps, at)
    invariant every each in leftovers {
      each.step >= at and is_wanted[each.step] and each.behind.size == 0
    }

    invariant every step, wanted in is_wanted {
      if wanted { is_stood_for(leftovers, steps, step) }
    }

    invariant every done in at..steps.size {
      if leaves_value(steps, done) { is_wanted[done] }
    }

    if not is_wanted[at] {
      location = steps[at].writes.first_where(each => found.last_writers[each] == at) else continue
      leftovers.push(Leftover { trace, step: at, location })
      is_wanted[at] = true
    }

    prove is_stood_for(leftovers, steps, at)
    prove every source in found.inputs[at].sources { stands_for(steps, at, source) }
    prove every source in found.inputs[at].sources { is_stood_for(leftovers, steps, source) }
    want(edit is_wanted, found.inputs[at].sources)
  }

  leftovers
}

fn want(edit is_wanted: List<Bool>, sources: [Size]) {
  proved require every source in sources { source < is_wanted.size }
  claim is_wanted.size == old is_wanted.size
  claim every at, wanted in is_wanted { wanted == ((old is_wanted)[at] or sources.has(at)) }

  for source in sources { is_wanted[source] = true }
}

// Lists the dependencies of the wanted steps, in the order that those ran.
fn edges_into(is_wanted: [Bool], found: Dependencies) -> List<Edge> {
  var edges = List<Edge>()
  for target, inputs in found.inputs {
    if not is_wanted[target] { continue }
    for source in inputs.sources { edges.push(Edge { source, target }) }
  }

  edges
}

fn seeds_by_block(steps: [Step], is_wanted: [Bool], unchecked: Set<Text>) -> Map<Size, List<Seed>> {
  var seeds = Map<Size, List<Seed>>()
  for at, step in steps {
    if step.is_test_code or not is_wanted[at] { continue }
    number = unchecked.position(step.statement) else continue
    bit = u64(1) << (number % block_size)
    seeds.get_or_insert(number / block_size, []).push(Seed { step: at, bit })
  }

  seeds
}

// Sets each step's word to the bits of the seeds that it depends on, and its own.
fn spread(edit words: List<u64>, seeds: [Seed], edges: [Edge]) {
  words.fill(0)
  for seed in seeds { words[seed.step] = seed.bit }
  for edge in edges { words[edge.target] |= words[edge.source] }
}
