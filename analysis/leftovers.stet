// Finds the values that a test leaves behind, and the unchecked statements behind each of them.
//
// A backward search from each value would take quadratic time when many share one long history, as
// a loop's results do. So the statements go forward instead, 64 at a time, as the bits of a word.

part proofs/leftovers

import ./chunks { Chunk, are_in_blocks, bits_combine, block_size, has_number }
import ./dependencies { Dependencies, Inputs, are_inputs_of, are_last_writers }
import ./meaning {
  branches_point_back, depends_on, is_behind, is_first_leftover, is_run_of, leaves_value,
}
import ./trace { Step }

// A value that a location still holds when its test ends. `step` is the one that wrote it.
pub data Leftover { trace: Size, step: Size, location: Text, behind: List<Chunk> = [] }

data Edge { source: Size, target: Size }

// A step that ran an unchecked statement, and that statement's bit in its block.
data Seed { step: Size, bit: u64 }

// Returns a trace's leftover values, latest first. A statement's number is its position in
// `unchecked`. A value is left out if it has no such statement behind it, or if it fed another
// leftover, since checking that one covers at least as much.
pub fn find(trace: Size, steps: [Step], unchecked: Set<Text>) -> List<Leftover> {
  proved require branches_point_back(steps)
  claim are_leftovers_of(result, trace, steps)
  claim every each in result { is_described(each, steps, unchecked.keys()) }
  claim every each in result {
    any statement in unchecked.keys() { is_behind(steps, statement, each.step) }
  }

  claim every at in 0..steps.size {
    every statement in unchecked.keys() {
      if leaves_value(steps, at) and is_behind(steps, statement, at) {
        is_stood_for(result, steps, at)
      }
    }
  }

  found = dependencies.find(steps)
  var is_wanted = List.filled(steps.size, false)
  var leftovers = last_values(trace, steps, found, edit is_wanted)

  // Only the edges are passed on, so that the dependencies are freed before the chunks pile up.
  edges = edges_into(is_wanted, found.inputs)
  add_statements(edit leftovers, steps, edges, is_wanted, unchecked)
  prove every each in leftovers {
    if each.behind.size > 0 {
      any statement in unchecked.keys() { is_behind(steps, statement, each.step) }
    }
  } by {
    prove has_bit(each.behind[0].bits, each.behind[0].bits.trailing_zeros())
  }

  prove every each in leftovers {
    every at in 0..steps.size {
      every statement in unchecked.keys() {
        if stands_for(steps, each.step, at) and is_behind(steps, statement, at) {
          each.behind.size > 0
        }
      }
    }
  } by {
    stand_in_has_statement(steps, each.step, at, statement)
  }

  leftovers.retain(leftover => not leftover.behind.is_empty())
  leftovers
}

// Whether a leftover's chunks have just the statements that are behind it.
pub spec fn is_described(leftover: Leftover, steps: [Step], names: [Text]) -> Bool {
  has_true_chunks(leftover, steps, names) and every number, name in names {
    if is_behind(steps, name, leftover.step) { has_block(leftover, number / block_size) }
  }
}

spec fn has_true_chunks(leftover: Leftover, steps: [Step], names: [Text]) -> Bool {
  leftover.behind.all_distinct(chunk => chunk.block) and every chunk in leftover.behind {
    chunk.bits != 0
      and chunk.block * block_size < names.size
      and is_word_of(chunk.bits, steps, names, chunk.block, leftover.step)
  }
}

spec fn has_block(leftover: Leftover, block: Int) -> Bool {
  any chunk in leftover.behind { chunk.block == block }
}

// Whether a word has the bits of just the statements of one block that are behind a step.
spec fn is_word_of(word: u64, steps: [Step], names: [Text], block: Int, at: Int) -> Bool {
  every bit in 0..block_size {
    has_bit(word, bit) == is_number_behind(steps, names, block * block_size + bit, at)
  }
}

pub spec fn is_number_behind(steps: [Step], names: [Text], number: Int, at: Int) -> Bool {
  0 <= number < names.size and is_behind(steps, names[number], at)
}

// Whether these are leftovers of this trace, latest first.
pub spec fn are_leftovers_of(leftovers: [Leftover], trace: Int, steps: [Step]) -> Bool {
  every at, each in leftovers {
    each.trace == trace
      and is_first_leftover(steps, each.location, each.step)
      and every before in 0..at { leftovers[before].step > each.step }
  }
}

// Whether one step is another, or depends on it through any number of others.
pub spec fn stands_for(steps: [Step], later: Int, at: Int) -> Bool {
  claim if result { at <= later }
  decreases later - at

  at == later or any next in at + 1..later + 1 {
    depends_on(steps, next, at) and stands_for(steps, later, next)
  }
}

spec fn is_stood_for(leftovers: [Leftover], steps: [Step], at: Int) -> Bool {
  any each in leftovers { stands_for(steps, each.step, at) }
}

// Whether all that a wanted step depends on is wanted too, for the steps from `from` on.
pub spec fn is_closed(is_wanted: [Bool], steps: [Step], from: Int) -> Bool {
  is_wanted.size == steps.size and every later, wanted in is_wanted {
    every at in 0..later {
      if later >= from and wanted and depends_on(steps, later, at) { is_wanted[at] }
    }
  }
}

// Returns the leftovers that fed no other, and marks them and all that they depend on as wanted.
fn last_values(
  trace: Size,
  steps: [Step],
  found: Dependencies,
  edit is_wanted: List<Bool>,
) -> List<Leftover> {
  proved require are_inputs_of(found.inputs, steps)
  proved require are_last_writers(found.last_writers, steps, steps.size)
  proved require is_wanted.size == steps.size and every wanted in is_wanted { not wanted }
  claim are_leftovers_of(result, trace, steps) and is_closed(is_wanted, steps, 0)
  claim every each in result { is_wanted[each.step] and each.behind.size == 0 }
  claim every at in 0..steps.size {
    if leaves_value(steps, at) { is_stood_for(result, steps, at) }
  }

  var leftovers = List<Leftover>()
  for at in reverse 0..steps.size {
    invariant are_leftovers_of(leftovers, trace, steps) and is_closed(is_wanted, steps, at)
    invariant every each in leftovers {
      each.step >= at and is_wanted[each.step] and each.behind.size == 0
    }

    invariant every step, wanted in is_wanted {
      if wanted { is_stood_for(leftovers, steps, step) }
    }

    invariant every done in at..steps.size {
      if leaves_value(steps, done) { is_wanted[done] }
    }

    if not is_wanted[at] {
      location = steps[at].writes.first_where(each => found.last_writers[each] == at) else continue
      leftovers.push(Leftover { trace, step: at, location })
      is_wanted[at] = true
    }

    prove is_stood_for(leftovers, steps, at)
    prove every source in found.inputs[at].sources { is_stood_for(leftovers, steps, source) }
    want(edit is_wanted, found.inputs[at].sources)
  }

  leftovers
}

fn want(edit is_wanted: List<Bool>, sources: [Size]) {
  proved require every source in sources { source < is_wanted.size }
  claim is_wanted.size == old is_wanted.size
  claim every at, wanted in is_wanted { wanted == ((old is_wanted)[at] or sources.has(at)) }

  for source in sources { is_wanted[source] = true }
}

// Fills in what's behind each leftover, a block at a time.
fn add_statements(
  edit leftovers: List<Leftover>,
  steps: [Step],
  edges: [Edge],
  is_wanted: [Bool],
  unchecked: Set<Text>,
) {
  proved require is_closed(is_wanted, steps, 0) and are_edges_of(edges, is_wanted, steps)
  proved require every each in leftovers {
    each.step < steps.size and is_wanted[each.step] and each.behind.size == 0
  }

  claim are_same_values(leftovers, old leftovers)
  claim every each in leftovers { is_described(each, steps, unchecked.keys()) }

  spec names = unchecked.keys()
  blocks = seeds_by_block(steps, is_wanted, unchecked)
  prove every each in leftovers {
    every number, name in names {
      if is_behind(steps, name, each.step) { blocks.has(number / block_size) }
    }
  } by {
    what_is_behind_is_wanted(steps, is_wanted, each.step)
  }

  var words = List.filled(steps.size, u64(0))
  for block, seeds in blocks {
    invariant words.size == steps.size and are_same_values(leftovers, old leftovers)
    invariant every each in leftovers { has_true_chunks(each, steps, names) }
    invariant every each in leftovers {
      every chunk in each.behind { not _rest.has(chunk.block) }
    }

    invariant every each in leftovers {
      every number, name in names {
        if is_behind(steps, name, each.step) {
          has_block(each, number / block_size) or _rest.has(number / block_size)
        }
      }
    }

    spread(edit words, seeds, edges)
    prove every at, word in words {
      if is_wanted[at] { is_word_of(word, steps, names, block, at) }
    } by {
      word_is_right(words, steps, is_wanted, names, block, seeds, edges, at)
    }

    proof zero_has_no_bits()
    add_chunks(edit leftovers, block, words)
  }
}

spec fn are_same_values(leftovers: [Leftover], others: [Leftover]) -> Bool {
  leftovers.size == others.size and every at, each in leftovers {
    each.trace == others[at].trace
      and each.step == others[at].step
      and each.location == others[at].location
  }
}

fn add_chunks(edit leftovers: List<Leftover>, block: Size, words: [u64]) {
  proved require every each in leftovers { each.step < words.size }
  claim are_same_values(leftovers, old leftovers)
  claim every at, each in leftovers {
    each.behind
      == if words[each.step] == 0 {
        (old leftovers)[at].behind
      } else {
        (old leftovers)[at].behind + [Chunk { block, bits: words[each.step] }]
      }
  }

  for edit leftover in leftovers {
    bits = words[leftover.step]
    if bits != 0 { leftover.behind.push(Chunk { block, bits }) }
  }
}

// Whether each edge leads forward, and comes after those into earlier steps.
spec fn are_in_order(edges: [Edge], end: Int) -> Bool {
  every at, edge in edges {
    edge.source < edge.target < end
      and every before in 0..at { edges[before].target <= edge.target }
  }
}

// Whether these are real dependencies, in order, and have all those of the wanted steps.
spec fn are_edges_of(edges: [Edge], is_wanted: [Bool], steps: [Step]) -> Bool {
  are_in_order(edges, steps.size)
    and (every edge in edges { depends_on(steps, edge.target, edge.source) })
    and every at, wanted in is_wanted {
      every earlier in 0..at {
        if wanted and depends_on(steps, at, earlier) {
          any edge in edges { edge.target == at and edge.source == earlier }
        }
      }
    }
}

// Whether these are just the dependencies of the wanted steps before `end`.
spec fn are_edges_into(edges: [Edge], is_wanted: [Bool], inputs: [Inputs], end: Int) -> Bool {
  end <= inputs.size
    and is_wanted.size == inputs.size
    and (every edge in edges {
      edge.target < end and inputs[edge.target].sources.has(edge.source)
    })
    and every target in 0..end {
      every source in inputs[target].sources {
        if is_wanted[target] { edges.has(Edge { source, target }) }
      }
    }
}

// Lists the dependencies of the wanted steps, in the order that those ran.
fn edges_into(is_wanted: [Bool], inputs: [Inputs]) -> List<Edge> {
  proved require is_wanted.size == inputs.size
  proved require every at, each in inputs {
    every source in each.sources { source < at }
  }

  claim are_in_order(result, inputs.size) and are_edges_into(result, is_wanted, inputs, inputs.size)

  var edges = List<Edge>()
  for target, each in inputs {
    if not is_wanted[target] { continue }
    spec before = edges
    for at, source in each.sources {
      invariant edges == before + each.sources[..at].map(from => Edge { source: from, target })

      edges.push(Edge { source, target })
    }
  }

  edges
}

spec fn is_seeded(seeds: [Seed], at: Int, bit: Int) -> Bool {
  any seed in seeds { seed.step == at and has_bit(seed.bit, bit) }
}

spec fn runs_number(step: Step, names: [Text], number: Int) -> Bool {
  0 <= number < names.size and is_run_of(step, names[number])
}

// Whether these are the runs of one block's statements, among the wanted steps before `end`.
spec fn are_seeds_of(
  seeds: [Seed],
  block: Int,
  steps: [Step],
  is_wanted: [Bool],
  names: [Text],
  end: Int,
) -> Bool {
  is_wanted.size == steps.size
    and (every seed in seeds { seed.step < end })
    and every at, step in steps {
      every bit in 0..block_size {
        if at < end and is_wanted[at] {
          is_seeded(seeds, at, bit) == runs_number(step, names, block * block_size + bit)
        }
      }
    }
}

spec fn are_all_seeds(
  blocks: Map<Size, List<Seed>>,
  steps: [Step],
  is_wanted: [Bool],
  names: [Text],
  end: Int,
) -> Bool {
  is_wanted.size == steps.size
    and (every block, seeds in blocks {
      block * block_size < names.size and are_seeds_of(seeds, block, steps, is_wanted, names, end)
    })
    and every at, step in steps {
      every number, name in names {
        if at < end and is_wanted[at] and is_run_of(step, name) { blocks.has(number / block_size) }
      }
    }
}

fn seeds_by_block(steps: [Step], is_wanted: [Bool], unchecked: Set<Text>) -> Map<Size, List<Seed>> {
  proved require is_wanted.size == steps.size
  claim are_all_seeds(result, steps, is_wanted, unchecked.keys(), steps.size)

  var seeds = Map<Size, List<Seed>>()
  for at, step in steps {
    invariant are_all_seeds(seeds, steps, is_wanted, unchecked.keys(), at)

    if step.is_test_code or not is_wanted[at] { continue }
    number = unchecked.position(step.statement) else continue
    bit = u64(1) << (number % block_size)
    prove every other, name in unchecked.keys() { is_run_of(step, name) == (other == number) }
    proof single_bit(number % block_size)
    seeds.get_or_insert(number / block_size, []).push(Seed { step: at, bit })
  }

  seeds
}

// Whether each step's word has the bits of its own seed and of its sources' words, and no others.
spec fn is_spread(words: [u64], seeds: [Seed], edges: [Edge]) -> Bool {
  (every edge in edges { edge.source < words.size }) and every at, word in words {
    every bit in 0..block_size {
      has_bit(word, bit)
        == (is_seeded(seeds, at, bit)
          or any edge in edges { edge.target == at and has_bit(words[edge.source], bit) })
    }
  }
}

// Sets each step's word to the bits of the seeds that it depends on, and its own.
fn spread(edit words: List<u64>, seeds: [Seed], edges: [Edge]) {
  proved require are_in_order(edges, words.size) and every seed in seeds { seed.step < words.size }
  claim words.size == old words.size and is_spread(words, seeds, edges)

  words.fill(0)
  for at, seed in seeds {
    invariant words.size == old words.size and is_spread(words, seeds[..at], [])

    words[seed.step] |= seed.bit
  }

  // A word is complete before any edge reads it, since the edges into its step come first.
  for at, edge in edges {
    invariant words.size == old words.size and is_spread(words, seeds, edges[..at])

    words[edge.target] |= words[edge.source]
  }
}
