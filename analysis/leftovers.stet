// Finds the values that a test leaves behind, and the unchecked statements behind each of them.
//
// A backward search from each value would take quadratic time when many share one long history, as
// a loop's results do. So the statements go forward instead, 64 at a time, as the bits of a word.

import ./dependencies { Dependencies }
import ./meaning { branches_point_back }
import ./trace { Step }

pub const block_size = 64

// Some of the statements whose numbers are in one block. Bit b stands for block * block_size + b.
pub data Chunk { block: Size, bits: u64 }

// A value that a location still holds when its test ends. `step` is the one that wrote it.
pub data Leftover { trace: Size, step: Size, location: Text, behind: List<Chunk> = [] }

data Edge { source: Size, target: Size }

// A step that ran an unchecked statement, and that statement's bit in its block.
data Seed { step: Size, bit: u64 }

// Returns a trace's leftover values, latest first. A statement's number is its position in
// `unchecked`. A value is left out if it has no such statement behind it, or if it fed another
// leftover, since checking that one covers at least as much.
pub fn find(trace: Size, steps: [Step], unchecked: Set<Text>) -> List<Leftover> {
  proved require branches_point_back(steps)

  found = dependencies.find(steps)
  var leftovers = List<Leftover>(), is_behind = List.filled(steps.size, false)
  for at in reverse 0..steps.size {
    if not is_behind[at] {
      location = steps[at].writes.first_where(each => found.last_writers[each] == at) else continue
      leftovers.push(Leftover { trace, step: at, location })
      is_behind[at] = true
    }

    for source in found.inputs[at].sources { is_behind[source] = true }
  }

  edges = edges_into(is_behind, found)
  var words = List.filled(steps.size, u64(0))
  for block, seeds in seeds_by_block(steps, is_behind, unchecked) {
    spread(edit words, seeds, edges)
    for edit leftover in leftovers {
      bits = words[leftover.step]
      if bits != 0 { leftover.behind.push(Chunk { block, bits }) }
    }
  }

  leftovers.retain(leftover => not leftover.behind.is_empty())
  leftovers
}

// Lists the dependencies of the wanted steps, in the order that those ran.
fn edges_into(is_wanted: [Bool], found: Dependencies) -> List<Edge> {
  var edges = List<Edge>()
  for target, inputs in found.inputs {
    if not is_wanted[target] { continue }
    for source in inputs.sources { edges.push(Edge { source, target }) }
  }

  edges
}

fn seeds_by_block(steps: [Step], is_wanted: [Bool], unchecked: Set<Text>) -> Map<Size, List<Seed>> {
  var seeds = Map<Size, List<Seed>>()
  for at, step in steps {
    if step.is_test_code or not is_wanted[at] { continue }
    number = unchecked.position(step.statement) else continue
    bit = u64(1) << (number % block_size)
    seeds.get_or_insert(number / block_size, []).push(Seed { step: at, bit })
  }

  seeds
}

// Sets each step's word to the bits of the seeds that it depends on, and its own.
fn spread(edit words: List<u64>, seeds: [Seed], edges: [Edge]) {
  words.fill(0)
  for seed in seeds { words[seed.step] = seed.bit }
  for edge in edges { words[edge.target] |= words[edge.source] }
}
