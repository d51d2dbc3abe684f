// Why carrying bits forward counts just the statements that are behind each step.

part of gains

// Whether a step is a run of this statement, or gets it straight from a step before `done`.
spec fn arrives(steps: [Step], statement: Text, at: Int, done: Int) -> Bool {
  0 <= at < steps.size
    and (is_run_of(steps[at], statement) or any earlier in 0..done {
      depends_on(steps, at, earlier) and is_behind(steps, statement, earlier)
    })
}

// Whether the steps from `done` on have the bits of just the statements that have arrived there.
spec fn is_frontier(
  words: [u64],
  steps: [Step],
  is_wanted: [Bool],
  batch: [Text],
  done: Int,
) -> Bool {
  words.size == steps.size and is_wanted.size == steps.size and every at, word in words {
    every bit in 0..word_size {
      has_bit(word, bit)
        == (at >= done
          and is_wanted[at]
          and bit < batch.size
          and arrives(steps, batch[bit], at, done))
    }
  }
}

// A pass can skip the steps that have no bits, since nothing is behind them.
proof fn empty_steps_are_done(
  words: [u64],
  steps: [Step],
  is_wanted: [Bool],
  batch: [Text],
  done: Int,
  end: Int,
) {
  require is_closed(is_wanted, steps, 0) and batch.size <= word_size
  require is_frontier(words, steps, is_wanted, batch, done)
  require 0 <= done <= end <= steps.size and every at in done..end { words[at] == 0 }
  claim is_frontier(words, steps, is_wanted, batch, end)
  claim every at in done..end {
    if is_wanted[at] { count_behind(steps, batch, at) == 0 }
  }

  decreases end

  if end > done {
    empty_steps_are_done(words, steps, is_wanted, batch, done, end - 1)
    prove every bit, statement in batch {
      not has_bit(words[end - 1], bit)
        and not (is_wanted[end - 1] and is_behind(steps, statement, end - 1))
    }
  }
}

proof fn lowest_bit_is_cleared(word: u64) {
  require word != 0
  claim has_bit(word, word.trailing_zeros()) and word & (word - 1) < word
  claim word.count_ones() == (word & (word - 1)).count_ones() + 1
  claim every bit in 0..64 {
    has_bit(word & (word - 1), bit) == (has_bit(word, bit) and bit != word.trailing_zeros())
  }
}

proof fn ones_count_bits(word: u64) {
  claim range_list(0, 64).count(bit => has_bit(word, bit)) == word.count_ones()
  decreases word

  if word != 0 {
    rest = word & (word - 1)
    lowest_bit_is_cleared(word)
    ones_count_bits(rest)
    count_differs_at(
      range_list(0, 64),
      word.trailing_zeros(),
      bit => has_bit(word, bit),
      bit => has_bit(rest, bit),
    )
  }
}

proof fn counts_agree(batch: [Text], end: Int, by_bit: fn(Int) -> Bool, by_name: fn(Text) -> Bool) {
  require end >= 0
    and every bit in 0..end { by_bit(bit) == (bit < batch.size and by_name(batch[bit])) }
  claim range_list(0, end).count(by_bit) == batch[..min(end, batch.size)].count(by_name)
  decreases end

  if end > 0 { counts_agree(batch, end - 1, by_bit, by_name) }
}

proof fn ones_are_counted(word: u64, steps: [Step], batch: [Text], at: Int) {
  require batch.size <= word_size and every bit in 0..word_size {
    has_bit(word, bit) == (bit < batch.size and is_behind(steps, batch[bit], at))
  }

  claim word.count_ones() == count_behind(steps, batch, at)

  ones_count_bits(word)
  counts_agree(batch, 64, bit => has_bit(word, bit), statement => is_behind(steps, statement, at))
}

proof fn what_is_behind_has_runs(graph: Graph, steps: [Step], unchecked: [Text], at: Int) {
  require graph.is_of(steps)
    and has_runs_of(graph.runs, steps, graph.is_wanted, unchecked, steps.size)
  require 0 <= at < steps.size and graph.is_wanted[at]
  claim every statement in unchecked {
    if is_behind(steps, statement, at) { graph.runs.has(statement) }
  }

  decreases at

  prove every earlier in 0..at {
    if depends_on(steps, at, earlier) {
      every statement in unchecked {
        if is_behind(steps, statement, earlier) { graph.runs.has(statement) }
      }
    }
  } by {
    what_is_behind_has_runs(graph, steps, unchecked, earlier)
  }
}

// If two lists share out the statements of another that are behind a step, their counts add up.
proof fn counts_add(steps: [Step], whole: [Text], a: [Text], b: [Text], at: Int) {
  require has_no_repeats(whole) and has_no_repeats(a) and has_no_repeats(b)
  require every statement in a { whole.has(statement) and not b.has(statement) }
  require every statement in b { whole.has(statement) }
  require every statement in whole {
    if is_behind(steps, statement, at) { a.has(statement) or b.has(statement) }
  }

  claim count_behind(steps, whole, at) == count_behind(steps, a, at) + count_behind(steps, b, at)

  all = whole.filter(statement => is_behind(steps, statement, at))
  parts = (a + b).filter(statement => is_behind(steps, statement, at))
  pigeonhole(all, statement => statement, parts)
  pigeonhole(parts, statement => statement, all)
}

proof fn runs_are_counted(graph: Graph, steps: [Step], unchecked: [Text], ran: [Text]) {
  require graph.is_of(steps)
    and has_runs_of(graph.runs, steps, graph.is_wanted, unchecked, steps.size)
  require has_no_repeats(unchecked) and has_no_repeats(ran)
  require every statement in ran { unchecked.has(statement) }
  require every statement in unchecked {
    if graph.runs.has(statement) { ran.has(statement) }
  }

  claim every at, wanted in graph.is_wanted {
    if wanted {
      count_behind(steps, ran, at) == count_behind(steps, unchecked, at)
    }
  } by {
    what_is_behind_has_runs(graph, steps, unchecked, at)
    counts_add(steps, unchecked, ran, [], at)
  }
}

// The counts are right for the statements that are left, once a trace's share of the others has
// been taken out.
pub proof fn rest_is_counted(
  before: Gains,
  after: Gains,
  steps: [Step],
  share: Set<Text>,
  remaining: [Text],
  rest: [Text],
) {
  require before.is_of(steps, remaining)
    and after.is_ready(steps)
    and identical(after.graph, before.graph)
  require is_adjusted(
    after.counts,
    before.counts,
    steps,
    before.graph.is_wanted,
    share.keys(),
    -1,
    steps.size,
  )
  require has_no_repeats(remaining) and has_no_repeats(rest)
  require every statement in rest { remaining.has(statement) }
  require every statement in share.keys() { remaining.has(statement) and not rest.has(statement) }
  require every statement in remaining {
    if before.graph.runs.has(statement) { share.has(statement) or rest.has(statement) }
  }

  claim after.is_of(steps, rest)

  prove every at, wanted in before.graph.is_wanted {
    if wanted {
      count_behind(steps, remaining, at)
        == count_behind(steps, share.keys(), at) + count_behind(steps, rest, at)
    }
  } by {
    what_is_behind_has_runs(before.graph, steps, remaining, at)
    counts_add(steps, remaining, share.keys(), rest, at)
  }
}

// Whether a statement is behind a step that a search from `start` has queued.
spec fn is_to_come(words: [u64], steps: [Step], statement: Text, start: Int) -> Bool {
  any distance, word in words { word != 0 and is_behind(steps, statement, start - distance) }
}

// Whether a visit to a step made up no statement, and didn't lose one that remains.
spec fn is_passed_on(
  before: [u64],
  after: [u64],
  steps: [Step],
  statement: Text,
  remains: Bool,
  start: Int,
  at: Int,
) -> Bool {
  was_to_come = is_to_come(before, steps, statement, start)
  is_kept = 0 <= at < steps.size
    and (is_run_of(steps[at], statement) or is_to_come(after, steps, statement, start))
  if is_kept { was_to_come } else { not (was_to_come and remains) }
}

proof fn visit_passes_on(
  before: [u64],
  after: [u64],
  steps: [Step],
  inputs: Inputs,
  counts: [Int],
  statement: Text,
  remains: Bool,
  start: Int,
  distance: Int,
) {
  require 0 <= distance <= start < steps.size
    and before.size == steps.size
    and counts.size == steps.size
  require before[distance] != 0 and is_inputs_of(inputs, steps, start - distance)
  require are_queued(after, before.with_item_at(distance, 0), inputs.sources, counts, start)
  require every source in inputs.sources {
    if remains and is_behind(steps, statement, source) { counts[source] > 0 }
  }

  claim is_passed_on(before, after, steps, statement, remains, start, start - distance)
}
