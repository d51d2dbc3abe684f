// Counts, for the steps of one trace, how many statements asserting each one's value would cover.
//
// A backward search from each value would take quadratic time when many share one long history, as
// a loop's results do, and keeping each value's statements would take quadratic memory. So only the
// counts are kept, and the statements go forward to update them, 64 at a time, as the bits of a
// word.

part proofs/gains

import ./dependencies { Inputs, are_inputs_of, is_inputs_of }
import ./leftovers { is_closed }
import ./meaning { depends_on, has_no_repeats, is_behind, is_run_of }
import ./pending { Pending, word_size }
import ./trace { Step }

// The dependencies among a trace's wanted steps, which are those that lead to a leftover.
pub data Graph {
  is_wanted: List<Bool>,
  inputs: List<Inputs>,

  // For each step, the wanted steps that depend on it.
  dependents: List<List<Size>>,

  // The wanted runs of each unchecked statement that has any.
  runs: Map<Text, List<Size>>,
}

pub data Gains { graph: Graph, counts: List<Int>, pending: Pending }

pub spec fn count_behind(steps: [Step], statements: [Text], at: Int) -> Int {
  claim 0 <= result <= statements.size

  statements.count(statement => is_behind(steps, statement, at))
}

// Whether each wanted step's count is how many of the remaining statements are behind it.
pub spec fn Gains.is_of(self, steps: [Step], remaining: [Text]) -> Bool {
  @is_ready(steps)
    and has_runs_of(@graph.runs, steps, @graph.is_wanted, remaining, steps.size)
    and every at, count in @counts {
      count == if @graph.is_wanted[at] { count_behind(steps, remaining, at) } else { 0 }
    }
}

pub spec fn Gains.is_ready(self, steps: [Step]) -> Bool {
  @graph.is_of(steps) and @pending.is_idle(steps.size) and @counts.size == steps.size
}

spec fn Graph.is_of(self, steps: [Step]) -> Bool {
  is_closed(@is_wanted, steps, 0)
    and are_inputs_of(@inputs, steps)
    and are_dependents(@dependents, steps, @is_wanted, steps.size)
    and are_runs(@runs, steps, @is_wanted, steps.size)
}

spec fn are_dependents(
  dependents: [List<Size>],
  steps: [Step],
  is_wanted: [Bool],
  end: Int,
) -> Bool {
  dependents.size == steps.size and is_wanted.size == steps.size and every at, each in dependents {
    (every later in each { depends_on(steps, later, at) and is_wanted[later] })
      and every later, wanted in is_wanted {
        if later < end and wanted and depends_on(steps, later, at) { each.has(later) }
      }
  }
}

// Whether each statement in the map has just its wanted runs before `end`.
spec fn are_runs(runs: Map<Text, List<Size>>, steps: [Step], is_wanted: [Bool], end: Int) -> Bool {
  is_wanted.size == steps.size and every statement, each in runs {
    (every at in each {
      at < steps.size and is_wanted[at] and is_run_of(steps[at], statement)
    })
      and every at, step in steps {
        if at < end and is_wanted[at] and is_run_of(step, statement) { each.has(at) }
      }
  }
}

// Whether the map has each of these statements that has a wanted run before `end`.
spec fn has_runs_of(
  runs: Map<Text, List<Size>>,
  steps: [Step],
  is_wanted: [Bool],
  statements: [Text],
  end: Int,
) -> Bool {
  is_wanted.size == steps.size and every at, step in steps {
    if at < end and is_wanted[at] and not step.is_test_code and statements.has(step.statement) {
      runs.has(step.statement)
    }
  }
}

// Starts with all of the unchecked statements remaining.
pub fn Gains.new(
  steps: [Step],
  take inputs: List<Inputs>,
  take is_wanted: List<Bool>,
  unchecked: Set<Text>,
) -> Gains {
  proved require are_inputs_of(inputs, steps) and is_closed(is_wanted, steps, 0)
  claim result.is_of(steps, unchecked.keys())
  claim result.graph.is_wanted == old is_wanted

  dependents = find_dependents(steps, inputs, is_wanted)
  runs = find_runs(steps, is_wanted, unchecked)
  statements = runs.keys()
  var gains = Gains {
    graph: Graph { is_wanted, inputs, dependents, runs },
    counts: List.filled(steps.size, 0),
    pending: Pending.new(steps.size),
  }

  proof runs_are_counted(gains.graph, steps, unchecked.keys(), statements)
  gains.adjust(steps, statements, 1)
  gains
}

fn find_dependents(steps: [Step], inputs: [Inputs], is_wanted: [Bool]) -> List<List<Size>> {
  proved require are_inputs_of(inputs, steps) and is_wanted.size == steps.size
  claim are_dependents(result, steps, is_wanted, steps.size)

  var dependents = List.filled(steps.size, List<Size>())
  for at, each in inputs {
    invariant are_dependents(dependents, steps, is_wanted, at)

    if is_wanted[at] { add_dependent(edit dependents, each.sources, at) }
  }

  dependents
}

fn add_dependent(edit dependents: List<List<Size>>, sources: [Size], later: Size) {
  proved require every source in sources { source < dependents.size }
  claim dependents.size == old dependents.size and every at, each in dependents {
    every step: Size {
      each.has(step) == ((old dependents)[at].has(step) or (step == later and sources.has(at)))
    }
  }

  for source in sources { dependents[source].push(later) }
}

fn find_runs(steps: [Step], is_wanted: [Bool], unchecked: Set<Text>) -> Map<Text, List<Size>> {
  proved require is_wanted.size == steps.size
  claim are_runs(result, steps, is_wanted, steps.size)
  claim has_runs_of(result, steps, is_wanted, unchecked.keys(), steps.size)
  claim every statement, _ in result { unchecked.has(statement) }

  var runs = Map<Text, List<Size>>()
  for at, step in steps {
    invariant are_runs(runs, steps, is_wanted, at)
    invariant has_runs_of(runs, steps, is_wanted, unchecked.keys(), at)
    invariant every statement, _ in runs { unchecked.has(statement) }

    if is_wanted[at] and not step.is_test_code and unchecked.has(step.statement) {
      runs.get_or_insert(step.statement, []).push(at)
    }
  }

  runs
}

// Returns statements that are behind a step, among which are all the remaining ones. It searches
// backward, but not past a step whose count is 0. So once those statements have been removed, no
// later search visits the same steps.
pub fn Gains.search(
  edit self,
  steps: [Step],
  start: Size,
  remaining: ProofOnly<List<Text>>,
) -> Set<Text> {
  proved require @is_of(steps, remaining) and start < steps.size and @graph.is_wanted[start]
  claim identical(@graph, old @graph) and @counts == old @counts and @pending.is_idle(steps.size)
  claim every statement: Text {
    if result.has(statement) { is_behind(steps, statement, start) }
  }

  claim every statement: Text {
    if remaining.has(statement) and is_behind(steps, statement, start) { result.has(statement) }
  }

  // A step is queued by how far it is before `start`, so that the latest comes out first.
  var found = Set<Text>()
  @pending.add(0, 1)
  prove @pending.words[0] != 0
  for visits in 0..start + 1 {
    invariant @pending.words.size == steps.size and every distance, word in @pending.words {
      word == 0 or (visits <= distance <= start and @graph.is_wanted[start - distance])
    }

    invariant every statement: Text {
      if found.has(statement) or is_to_come(@pending.words, steps, statement, start) {
        is_behind(steps, statement, start)
      }
    }

    invariant every statement: Text {
      if remaining.has(statement) and is_behind(steps, statement, start) {
        found.has(statement) or is_to_come(@pending.words, steps, statement, start)
      }
    }

    spec words = @pending.words
    spec before = found
    (distance, _) = @pending.take_lowest() else break
    at = start - distance
    if not steps[at].is_test_code { found.add(steps[at].statement) }
    prove every statement: Text {
      found.has(statement) == (before.has(statement) or is_run_of(steps[at], statement))
    }

    queue_sources(edit @pending, @graph.inputs[at].sources, @counts, start)
    prove every source in @graph.inputs[at].sources {
      @graph.is_wanted[source] and every statement in remaining {
        if is_behind(steps, statement, source) { @counts[source] > 0 }
      }
    } by {
      count_range(remaining, statement => is_behind(steps, statement, source))
    }

    prove every statement: Text {
      is_passed_on(words, @pending.words, steps, statement, remaining.has(statement), start, at)
    } by {
      visit_passes_on(
        words,
        @pending.words,
        steps,
        @graph.inputs[at],
        @counts,
        statement,
        remaining.has(statement),
        start,
        distance,
      )
    }
  }

  prove @pending.is_idle(steps.size)
  prove every statement: Text { not is_to_come(@pending.words, steps, statement, start) }
  found
}

fn queue_sources(edit pending: Pending, sources: [Size], counts: [Int], start: Size) {
  proved require start < counts.size and pending.words.size == counts.size
  proved require every source in sources { source <= start }
  claim pending.words.size == counts.size
  claim are_queued(pending.words, old pending.words, sources, counts, start)

  for source in sources {
    if counts[source] > 0 { pending.add(start - source, 1) }
  }
}

spec fn are_queued(
  words: [u64],
  before: [u64],
  sources: [Size],
  counts: [Int],
  start: Int,
) -> Bool {
  words.size == before.size and start < counts.size and every distance, word in words {
    (word != 0)
      == (before[distance] != 0
        or (distance <= start
          and counts[start - distance] > 0
          and any source in sources { source == start - distance }))
  }
}

// Adds `sign` to each step's count for each of these statements that's behind it.
pub fn Gains.adjust(edit self, steps: [Step], statements: [Text], sign: Int) {
  proved require @is_ready(steps)
  proved require every statement in statements { @graph.runs.has(statement) }
  proved require every count in @counts { 0 <= count <= 1 << 56 }
  proved require sign == 1 or sign == -1
  claim identical(@graph, old @graph) and @pending.is_idle(steps.size)
  claim is_adjusted(@counts, old @counts, steps, @graph.is_wanted, statements, sign, steps.size)

  for batch in 0..statements.size.ceil_div(word_size) {
    invariant is_adjusted(
      @counts,
      old @counts,
      steps,
      @graph.is_wanted,
      statements[..min(batch * word_size, statements.size)],
      sign,
      steps.size,
    )

    first = batch * word_size
    end = min(first + word_size, statements.size)
    seed(edit @pending, @graph, steps, statements[first..end])
    spread(edit @counts, edit @pending, @graph, steps, statements[first..end], sign)
  }
}

// Whether the counts of the wanted steps before `end` have been adjusted, and no others.
pub spec fn is_adjusted(
  counts: [Int],
  before: [Int],
  steps: [Step],
  is_wanted: [Bool],
  statements: [Text],
  sign: Int,
  end: Int,
) -> Bool {
  counts.size == before.size and counts.size == is_wanted.size and every at, count in counts {
    change = if at < end and is_wanted[at] { count_behind(steps, statements, at) } else { 0 }
    count == if sign > 0 { before[at] + change } else { before[at] - change }
  }
}

// Gives each run of a statement the bit for that statement's position in the batch.
fn seed(edit pending: Pending, graph: Graph, steps: [Step], batch: [Text]) {
  proved require graph.is_of(steps) and pending.is_idle(steps.size)
  proved require batch.size <= word_size and every statement in batch { graph.runs.has(statement) }
  claim is_frontier(pending.words, steps, graph.is_wanted, batch, 0)

  for bit, statement in batch {
    invariant is_frontier(pending.words, steps, graph.is_wanted, batch[..bit], 0)

    add_to_each(edit pending, graph.runs[statement], u64(1) << bit)
  }
}

// Carries the batch's bits forward, and counts them at each step that they reach.
fn spread(
  edit counts: List<Int>,
  edit pending: Pending,
  graph: Graph,
  steps: [Step],
  batch: [Text],
  sign: Int,
) {
  proved require graph.is_of(steps) and batch.size <= word_size
  proved require is_frontier(pending.words, steps, graph.is_wanted, batch, 0)
  proved require counts.size == steps.size
    and every count in counts { -1 << 60 <= count <= 1 << 60 }
  proved require sign == 1 or sign == -1
  claim pending.is_idle(steps.size)
  claim is_adjusted(counts, old counts, steps, graph.is_wanted, batch, sign, steps.size)

  // A step only depends on earlier ones, so it has all of its bits when its turn comes, and no step
  // has a second turn.
  spec var done = 0
  for visits in 0..steps.size {
    invariant visits <= done <= steps.size
    invariant is_frontier(pending.words, steps, graph.is_wanted, batch, done)
    invariant is_adjusted(counts, old counts, steps, graph.is_wanted, batch, sign, done)

    spec words = pending.words
    (at, bits) = pending.take_lowest() else {
      proof empty_steps_are_done(words, steps, graph.is_wanted, batch, done, steps.size)
      return
    }

    proof empty_steps_are_done(words, steps, graph.is_wanted, batch, done, at)
    proof ones_are_counted(bits, steps, batch, at)
    counts[at] += if sign > 0 { bits.count_ones() } else { -bits.count_ones() }
    add_to_each(edit pending, graph.dependents[at], bits)
    spec done = at + 1
  }
}

fn add_to_each(edit pending: Pending, targets: [Size], bits: u64) {
  proved require bits != 0 and every at in targets { at < pending.words.size }
  claim pending.words.size == old pending.words.size and every at, word in pending.words {
    word == if targets.has(at) { (old pending.words)[at] | bits } else { (old pending.words)[at] }
  }

  for done, target in targets {
    invariant pending.words.size == old pending.words.size and every at, word in pending.words {
      word
        == if targets[..done].has(at) {
          (old pending.words)[at] | bits
        } else {
          (old pending.words)[at]
        }
    }

    pending.add(target, bits)
  }
}
