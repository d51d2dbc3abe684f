// Why spreading bits along the edges finds just the statements that are behind each step.

part of leftovers

proof fn single_bit(position: Int) {
  require 0 <= position < 64
  claim every bit in 0..64 { has_bit(u64(1) << position, bit) == (bit == position) }
}

pub proof fn stand_in_has_statement(steps: [Step], later: Int, at: Int, statement: Text) {
  require stands_for(steps, later, at) and is_behind(steps, statement, at)
  claim is_behind(steps, statement, later)
  decreases later - at

  prove every next in at + 1..later + 1 {
    if depends_on(steps, next, at) and stands_for(steps, later, next) {
      is_behind(steps, statement, later)
    }
  } by {
    stand_in_has_statement(steps, later, next, statement)
  }
}

proof fn what_is_behind_is_wanted(steps: [Step], is_wanted: [Bool], at: Int) {
  require is_closed(is_wanted, steps, 0) and 0 <= at < steps.size and is_wanted[at]
  claim every statement: Text {
    if is_behind(steps, statement, at) {
      any run, step in steps { is_wanted[run] and is_run_of(step, statement) }
    }
  }

  decreases at

  prove every earlier in 0..at {
    if depends_on(steps, at, earlier) {
      every statement: Text {
        if is_behind(steps, statement, earlier) {
          any run, step in steps { is_wanted[run] and is_run_of(step, statement) }
        }
      }
    }
  } by {
    what_is_behind_is_wanted(steps, is_wanted, earlier)
  }
}

proof fn word_is_right(
  words: [u64],
  steps: [Step],
  is_wanted: [Bool],
  names: [Text],
  block: Int,
  seeds: [Seed],
  edges: [Edge],
  at: Int,
) {
  require is_closed(is_wanted, steps, 0) and are_edges_of(edges, is_wanted, steps)
  require are_seeds_of(seeds, block, steps, is_wanted, names, steps.size)
  require words.size == steps.size and is_spread(words, seeds, edges)
  require 0 <= at < steps.size and is_wanted[at]
  claim is_word_of(words[at], steps, names, block, at)
  decreases at

  prove every earlier in 0..at {
    if depends_on(steps, at, earlier) { is_word_of(words[earlier], steps, names, block, earlier) }
  } by {
    word_is_right(words, steps, is_wanted, names, block, seeds, edges, earlier)
  }

  // The bits that the edges bring are those of the statements behind its sources.
  prove every bit in 0..block_size {
    (any edge in edges { edge.target == at and has_bit(words[edge.source], bit) })
      == any earlier in 0..at {
        depends_on(steps, at, earlier)
          and is_number_behind(steps, names, block * block_size + bit, earlier)
      }
  }
}

pub proof fn chunks_have_what_is_behind(
  leftover: Leftover,
  steps: [Step],
  names: [Text],
  blocks: Int,
) {
  require is_described(leftover, steps, names) and names.size <= blocks * block_size
  claim are_in_blocks(leftover.behind, blocks)
  claim every number in 0..blocks * block_size {
    has_number(leftover.behind, number) == is_number_behind(steps, names, number, leftover.step)
  }
}
