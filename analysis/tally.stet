// Keeps count of what each leftover in a suite would cover, as suggestions cover more and more.

part proofs/tally

import ./dependencies { Inputs, are_inputs_of }
import ./gains { Gains, count_behind, is_adjusted, rest_is_counted }
import ./leftovers { is_closed }
import ./meaning { has_no_repeats, is_behind, is_promised, would_cover }
import ./suggestions { Suggestion }
import ./trace { Step, Trace }

pub data Tally {
  // The unchecked statements, in the order that they first ran, and those that have been covered.
  unchecked: Set<Text>,
  covered: Set<Text> = Set(),

  // This has an item for each trace that's been added.
  gains: List<Gains> = [],

  // The positions of the traces whose counts include each statement.
  tests: Map<Text, List<Size>> = Map(),
}

// Whether the counts leave out just the statements that have been covered.
pub spec fn Tally.is_of(self, traces: [Trace]) -> Bool {
  @gains.size <= traces.size
    and (every index, each in @gains {
      each.is_of(traces[index].steps, remaining(@unchecked, @covered))
    })
    and are_tests_of(@tests, @gains)
}

spec fn remaining(unchecked: Set<Text>, covered: Set<Text>) -> [Text] {
  unchecked.keys().filter(statement => not covered.has(statement))
}

spec fn is_listed(tests: Map<Text, List<Size>>, statement: Text, index: Size) -> Bool {
  tests.get(statement) is some(listed) and listed.has(index)
}

spec fn are_tests_of(tests: Map<Text, List<Size>>, gains: [Gains]) -> Bool {
  every statement: Text {
    every index: Size {
      is_listed(tests, statement, index)
        == (index < gains.size and gains[index].graph.runs.has(statement))
    }
  }
}

// Only the wanted steps are counted.
pub spec fn Tally.has_count(self, index: Int, at: Int) -> Bool {
  0 <= index < @gains.size
    and 0 <= at < @gains[index].graph.is_wanted.size
    and @gains[index].graph.is_wanted[at]
}

// Whether just the statements that these suggestions promised have been covered.
pub spec fn Tally.follows(self, unchecked: [Text], suggestions: [Suggestion]) -> Bool {
  @unchecked.keys() == unchecked and every statement: Text {
    @covered.has(statement) == is_promised(suggestions, statement)
  }
}

// Adds the next trace, and counts what's behind its wanted steps.
pub fn Tally.add(
  edit self,
  traces: [Trace],
  take inputs: List<Inputs>,
  take is_wanted: List<Bool>,
) {
  proved require @gains.size < traces.size and @is_of(traces) and @covered.is_empty()
  proved require are_inputs_of(inputs, traces[@gains.size].steps)
    and is_closed(is_wanted, traces[@gains.size].steps, 0)
  claim @is_of(traces) and @covered.is_empty() and identical(@unchecked, old @unchecked)
  claim @gains.size == old @gains.size + 1
    and @gains[old @gains.size].graph.is_wanted == old is_wanted
  claim every index, each in old @gains { @gains[index].graph.is_wanted == each.graph.is_wanted }

  index = @gains.size
  added = Gains.new(traces[index].steps, inputs, is_wanted, @unchecked)
  list_test(edit @tests, added.graph.runs, index)
  prove remaining(@unchecked, @covered) == @unchecked.keys()
  @gains.push(added)
}

fn list_test(edit tests: Map<Text, List<Size>>, runs: Map<Text, List<Size>>, added: Size) {
  claim every statement: Text {
    every index: Size {
      is_listed(tests, statement, index)
        == (is_listed(old tests, statement, index) or (index == added and runs.has(statement)))
    }
  }

  for ran, _ in runs {
    invariant every statement: Text {
      every index: Size {
        is_listed(tests, statement, index)
          == (is_listed(old tests, statement, index)
            or (index == added and runs.has(statement) and not _rest.has(statement)))
      }
    }

    tests.get_or_insert(ran, []).push(added)
  }
}

// Returns how many statements asserting this step's value would cover.
pub fn Tally.gain(self, index: Size, at: Size) -> Int {
  proved require index < @gains.size and at < @gains[index].counts.size

  @gains[index].counts[at]
}

// Returns the statements that asserting this step's value would cover, in order.
pub fn Tally.find_uncovered_behind(
  edit self,
  traces: [Trace],
  index: Size,
  at: Size,
) -> List<Text> {
  proved require @is_of(traces) and @has_count(index, at)
  claim result == @unchecked.keys().filter(
    statement => is_behind(traces[index].steps, statement, at) and not @covered.has(statement)
  )
  claim @is_of(traces) and @is_same_suite(old self) and identical(@covered, old @covered)

  var found =
    @gains[index].search(traces[index].steps, at, proof_only(remaining(@unchecked, @covered)))
  found.retain(statement => not @covered.has(statement))
  prove every statement in @unchecked.keys() {
    found.has(statement)
      == (is_behind(traces[index].steps, statement, at) and not @covered.has(statement))
  }

  in_order(found, @unchecked)
}

// Marks these statements as covered, and takes them out of every count.
pub fn Tally.mark_covered(edit self, traces: [Trace], statements: [Text]) {
  proved require @is_of(traces)
  proved require every statement in statements {
    @unchecked.has(statement) and not @covered.has(statement)
  }

  claim @is_of(traces) and @is_same_suite(old self)
  claim every statement: Text {
    @covered.has(statement) == ((old @covered).has(statement) or statements.has(statement))
  }

  spec before = remaining(@unchecked, @covered)
  @covered.extend(statements)
  spec rest = remaining(@unchecked, @covered)
  prove every statement: Text {
    statements.has(statement) == (before.has(statement) and not rest.has(statement))
  }

  prove every statement in rest { before.has(statement) }
  prove has_no_repeats(before) and has_no_repeats(rest)

  shares = share_out(statements, @tests)
  proof shares_have_runs(shares, statements, @tests, @gains)
  subtract(edit @gains, traces, shares)
  prove every index, each in @gains { each.is_of(traces[index].steps, rest) } by {
    rest_is_counted(
      (old @gains)[index],
      each,
      traces[index].steps,
      share_of(shares, index),
      before,
      rest,
    )
  }
}

pub spec fn Tally.is_same_suite(self, other: Tally) -> Bool {
  identical(@unchecked, other.unchecked) and have_same_graphs(@gains, other.gains)
}

spec fn share_of(shares: Map<Size, Set<Text>>, index: Size) -> Set<Text> {
  shares.get(index) else Set<Text>()
}

// Groups statements by the traces whose counts include them.
fn share_out(statements: [Text], tests: Map<Text, List<Size>>) -> Map<Size, Set<Text>> {
  claim are_shares(result, statements, tests)

  var shares = Map<Size, Set<Text>>()
  for done, statement in statements {
    invariant are_shares(shares, statements[..done], tests)

    if tests.get(statement) is some(listed) { give(edit shares, listed, statement) }
  }

  shares
}

spec fn has_share(shares: Map<Size, Set<Text>>, index: Size, statement: Text) -> Bool {
  shares.get(index) is some(share) and share.has(statement)
}

spec fn are_shares(
  shares: Map<Size, Set<Text>>,
  statements: [Text],
  tests: Map<Text, List<Size>>,
) -> Bool {
  (every _, share in shares { not share.is_empty() }) and every statement: Text {
    every index: Size {
      has_share(shares, index, statement)
        == (statements.has(statement) and is_listed(tests, statement, index))
    }
  }
}

fn give(edit shares: Map<Size, Set<Text>>, listed: [Size], given: Text) {
  proved require every _, share in shares { not share.is_empty() }
  claim every _, share in shares { not share.is_empty() }
  claim every statement: Text {
    every index: Size {
      has_share(shares, index, statement)
        == (has_share(old shares, index, statement) or (statement == given and listed.has(index)))
    }
  }

  for index in listed { shares.get_or_insert(index, Set()).add(given) }
}

fn subtract(edit gains: List<Gains>, traces: [Trace], shares: Map<Size, Set<Text>>) {
  proved require gains.size <= traces.size and every index, each in gains {
    each.is_ready(traces[index].steps) and every count in each.counts { 0 <= count <= 1 << 56 }
  }

  proved require every index, share in shares {
    index < gains.size and every statement in share { gains[index].graph.runs.has(statement) }
  }

  claim have_same_graphs(gains, old gains) and every index, each in gains {
    is_subtracted(each, (old gains)[index], traces[index].steps, share_of(shares, index).keys())
  }

  for index, share in shares {
    invariant have_same_graphs(gains, old gains) and every other, each in gains {
      if shares.has(other) and not _rest.has(other) {
        is_subtracted(each, (old gains)[other], traces[other].steps, share_of(shares, other).keys())
      } else {
        identical(each, (old gains)[other])
      }
    }

    gains[index].adjust(traces[index].steps, share.keys(), -1)
  }
}

spec fn is_subtracted(after: Gains, before: Gains, steps: [Step], share: [Text]) -> Bool {
  after.is_ready(steps)
    and is_adjusted(
      after.counts,
      before.counts,
      steps,
      before.graph.is_wanted,
      share,
      -1,
      steps.size,
    )
}

spec fn have_same_graphs(gains: [Gains], others: [Gains]) -> Bool {
  gains.size == others.size
    and every index, each in gains { identical(each.graph, others[index].graph) }
}

// Lists the unchecked ones among some statements, in the order that they first ran.
fn in_order(statements: Set<Text>, unchecked: Set<Text>) -> List<Text> {
  claim result == unchecked.keys().filter(statement => statements.has(statement))

  var numbers = statements.filter_map(statement => unchecked.position(statement))
  numbers.sort()
  proof sorted_numbers_are_in_order(numbers, statements, unchecked.keys())
  numbers.map(number => unchecked.key_at(number))
}
