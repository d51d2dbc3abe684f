// Why a tally's lists and counts are those that analysis/meaning.stet defines.

part of tally

// Whether these numbers are the positions of these statements in `unchecked`.
spec fn are_numbers_of(numbers: [Int], statements: [Text], unchecked: [Text]) -> Bool {
  numbers.size == statements.size and every at, number in numbers {
    0 <= number < unchecked.size and unchecked[number] == statements[at]
  }
}

proof fn filters_agree(
  unchecked: [Text],
  end: Int,
  by_number: fn(Int) -> Bool,
  by_name: fn(Text) -> Bool,
) {
  require 0 <= end <= unchecked.size
    and every number in 0..end { by_number(number) == by_name(unchecked[number]) }
  claim are_numbers_of(
    range_list(0, end).filter(by_number),
    unchecked[..end].filter(by_name),
    unchecked,
  )
  decreases end

  if end > 0 { filters_agree(unchecked, end - 1, by_number, by_name) }
}

proof fn sorted_numbers_are_in_order(numbers: [Int], statements: Set<Text>, unchecked: [Text]) {
  require numbers.all_distinct(number => number) and every at, number in numbers {
    every before in 0..at { numbers[before] <= number }
  }

  require every number in numbers {
    0 <= number < unchecked.size and statements.has(unchecked[number])
  }

  require every number, statement in unchecked {
    if statements.has(statement) { numbers.has(number) }
  }

  claim are_numbers_of(numbers, unchecked.filter(statement => statements.has(statement)), unchecked)

  all = range_list(0, unchecked.size)
  chosen = all.filter(number => numbers.has(number))
  prove every number in numbers { all[number] == number }
  same_members_sorted(numbers, chosen, (a, b) => a < b)
  filters_agree(
    unchecked,
    unchecked.size,
    number => numbers.has(number),
    statement => statements.has(statement),
  )
}

proof fn shares_have_runs(
  shares: Map<Size, Set<Text>>,
  statements: [Text],
  tests: Map<Text, List<Size>>,
  gains: [Gains],
) {
  require gains.size <= Size.max_items()
  require are_shares(shares, statements, tests) and are_tests_of(tests, gains)
  claim every index, share in shares {
    index < gains.size and every statement in share { gains[index].graph.runs.has(statement) }
  }

  claim every index, each in gains {
    every statement: Text {
      share_of(shares, index).has(statement)
        == (statements.has(statement) and each.graph.runs.has(statement))
    }
  }

  prove every index, share in shares {
    has_share(shares, index, share.keys()[0])
      and every statement in share { has_share(shares, index, statement) }
  }
}

proof fn filtered_count(
  statements: [Text],
  keep: fn(Text) -> Bool,
  counted: fn(Text) -> Bool,
  both: fn(Text) -> Bool,
) {
  require every statement in statements {
    both(statement) == (keep(statement) and counted(statement))
  }

  claim statements.filter(keep).count(counted) == statements.filter(both).size
  decreases statements.size

  if statements.size > 0 {
    filtered_count(statements[..statements.size - 1], keep, counted, both)
  }
}

pub proof fn count_is_gain(
  tally: Tally,
  traces: [Trace],
  unchecked: [Text],
  earlier: [Suggestion],
  index: Int,
  at: Int,
) {
  require tally.is_of(traces) and tally.follows(unchecked, earlier) and tally.has_count(index, at)
  claim at < tally.gains[index].counts.size
  claim tally.gains[index].counts[at]
    == would_cover(traces[index].steps, at, unchecked, earlier).size

  steps = traces[index].steps
  filtered_count(
    unchecked,
    statement => not tally.covered.has(statement),
    statement => is_behind(steps, statement, at),
    statement => is_behind(steps, statement, at) and not is_promised(earlier, statement),
  )
}
