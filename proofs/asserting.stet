// Why an assertion at the end of a test checks just the statements that are behind what it reads.

part of proved

import /analysis/meaning {
  are_best_in_turn, are_exhaustive, branches_point_back, is_behind, is_checked, is_executed,
  is_leftover, offers_value, would_cover,
}
import /analysis/proofs/counting { count_is_at_most }

proof fn old_dependencies_stay(before: [Step], after: [Step]) {
  require has_final_assertions(before, after)
  claim every later in 0..before.size {
    every at in 0..later {
      depends_on(after, later, at) == depends_on(before, later, at)
    }
  }
}

spec fn is_asserted(before: [Step], after: [Step], at: Int) -> Bool {
  0 <= at < before.size and any location in before[at].writes {
    is_leftover(before, location, at) and asserts(before, after, location)
  }
}

spec fn is_behind_asserted(before: [Step], after: [Step], statement: Text) -> Bool {
  any at in 0..before.size {
    is_asserted(before, after, at) and is_behind(before, statement, at)
  }
}

proof fn what_is_behind_a_bearing_is_checked(
  before: [Step],
  after: [Step],
  statement: Text,
  at: Int,
) {
  require has_final_assertions(before, after)
  require is_behind(before, statement, at) and has_bearing(after, at)
  claim checks(after, statement)
  decreases at

  prove every earlier in 0..at {
    if depends_on(before, at, earlier) and is_behind(before, statement, earlier) {
      checks(after, statement)
    }
  } by {
    what_is_behind_a_bearing_is_checked(before, after, statement, earlier)
  }
}

proof fn new_bearing_is_on_a_leftover(before: [Step], after: [Step], statement: Text, at: Int) {
  require has_final_assertions(before, after)
  require is_behind(before, statement, at) and has_bearing(after, at)
  claim has_bearing(before, at) or is_behind_asserted(before, after, statement)
  decreases before.size - at

  old_dependencies_stay(before, after)
  prove every later in at + 1..before.size {
    if depends_on(after, later, at) and has_bearing(after, later) {
      has_bearing(before, at) or is_behind_asserted(before, after, statement)
    }
  } by {
    new_bearing_is_on_a_leftover(before, after, statement, later)
  }
}

proof fn final_assertions_check_what_is_behind(before: [Step], after: [Step], statement: Text) {
  require has_final_assertions(before, after) and branches_point_back(before)
  claim checks(after, statement)
    == (checks(before, statement) or is_behind_asserted(before, after, statement))

  checks_are_kept(before, after, before.size)
  prove every at in 0..before.size {
    if is_asserted(before, after, at) and is_behind(before, statement, at) {
      checks(after, statement)
    }
  } by {
    what_is_behind_a_bearing_is_checked(before, after, statement, at)
  }

  prove every at, step in before {
    if is_run_of(step, statement) and has_bearing(after, at) {
      checks(before, statement) or is_behind_asserted(before, after, statement)
    }
  } by {
    new_bearing_is_on_a_leftover(before, after, statement, at)
  }
}

proof fn suite_checks_what_is_behind(before: [Trace], after: [Trace], statement: Text) {
  require every trace in before { branches_point_back(trace.steps) }
  require all_have_final_assertions(before, after)
  claim is_checked(after, statement)
    == (is_checked(before, statement) or any index, trace in before {
      not trace.is_quarantined and is_behind_asserted(trace.steps, after[index].steps, statement)
    })

  prove every index, trace in before {
    checks(after[index].steps, statement)
      == (checks(trace.steps, statement)
        or is_behind_asserted(trace.steps, after[index].steps, statement))
  } by {
    final_assertions_check_what_is_behind(trace.steps, after[index].steps, statement)
  }
}

spec fn is_behind_suggestion(traces: [Trace], suggestion: Suggestion, statement: Text) -> Bool {
  run = suggestion.written_by
  run.trace < traces.size and is_behind(traces[run.trace].steps, statement, run.step)
}

// What's behind a suggestion is promised by it, or else by an earlier one.
proof fn promises_are_what_is_behind(
  traces: [Trace],
  unchecked: [Text],
  suggestions: [Suggestion],
  statement: Text,
  hidden: [Text],
) {
  require are_best_in_turn(suggestions, traces, unchecked, hidden)
  claim is_promised(suggestions, statement)
    == (unchecked.has(statement)
      and any each in suggestions { is_behind_suggestion(traces, each, statement) })
}

proof fn following_checks_what_was_promised(
  before: [Trace],
  after: [Trace],
  unchecked: [Text],
  excused: [Text],
  suggestions: [Suggestion],
  hidden: [Text],
) {
  require every trace in before { branches_point_back(trace.steps) }
  require follows(before, after, suggestions)
    and are_best_in_turn(suggestions, before, unchecked, hidden)
  require every statement: Text {
    if is_executed(before, statement) {
      is_checked(before, statement) or unchecked.has(statement) or excused.has(statement)
    }
  }

  claim every statement: Text {
    excused.has(statement)
      or is_checked(after, statement)
        == (is_checked(before, statement) or is_promised(suggestions, statement))
  }

  prove every index, trace in before {
    every at in 0..trace.steps.size {
      if is_asserted(trace.steps, after[index].steps, at) {
        any each in suggestions {
          each.written_by.trace == index and each.written_by.step == at
        }
      }
    }
  }

  prove every statement: Text {
    excused.has(statement)
      or is_checked(after, statement)
        == (is_checked(before, statement) or is_promised(suggestions, statement))
  } by {
    suite_checks_what_is_behind(before, after, statement)
    promises_are_what_is_behind(before, unchecked, suggestions, statement, hidden)
  }
}

proof fn first_few_check_what_they_promised(
  before: List<Trace>,
  after: List<Trace>,
  count: Size,
  settings: Settings,
) {
  claim if analyze(before, settings) returns first and first.suggestions() returns all {
    if count <= all.size and follows(before, after, all[..count]) {
      every statement: Text {
        first.excused.has(statement)
          or is_checked(after, statement)
            == (is_checked(before, statement) or is_promised(all[..count], statement))
      }
    }
  }

  if analyze(before, settings) returns first and first.suggestions() returns all {
    if count <= all.size and follows(before, after, all[..count]) {
      following_checks_what_was_promised(
        before,
        after,
        first.unchecked,
        first.excused,
        all[..count],
        settings.hidden,
      )
    }
  }
}

proof fn next_suggestion_covers_as_much(
  traces: [Trace],
  unchecked: [Text],
  all: [Suggestion],
  count: Int,
  hidden: [Text],
) {
  require are_best_in_turn(all, traces, unchecked, hidden)
  require are_exhaustive(all, traces, unchecked, hidden) and 0 <= count <= all.size
  claim are_best_in_turn(all[..count], traces, unchecked, hidden)
  claim every trace in traces {
    every at in 0..trace.steps.size {
      if offers_value(trace, at, hidden) {
        would_cover(trace.steps, at, unchecked, all[..count]).size
          <= if count < all.size { all[count].covers.size } else { 0 }
      }
    }
  }
}

proof fn another_gains_what_it_would_cover(
  before: [Trace],
  after: [Trace],
  unchecked: [Text],
  checked: [Text],
  suggestions: [Suggestion],
  test_index: Int,
  other: Text,
  hidden: [Text],
) {
  require every trace in before { branches_point_back(trace.steps) }
  require tries_another(before, after, suggestions, test_index, other)
    and not fits_any(hidden, other)
  require are_best_in_turn(suggestions, before, unchecked, hidden)
  require every statement in unchecked {
    not is_checked(before, statement) and checked.has(statement) == is_checked(after, statement)
  }

  spec count = gained(unchecked, checked, suggestions)
  claim count == 0
    or (0 <= test_index < before.size and any at in 0..before[test_index].steps.size {
      offers_value(before[test_index], at, hidden)
        and count <= would_cover(before[test_index].steps, at, unchecked, suggestions).size
    })

  prove every statement in unchecked {
    if checked.has(statement) and not is_promised(suggestions, statement) {
      0 <= test_index < before.size
        and not before[test_index].is_quarantined
        and any at in 0..before[test_index].steps.size {
          is_leftover(before[test_index].steps, other, at)
            and is_behind(before[test_index].steps, statement, at)
        }
    }
  } by {
    suite_checks_what_is_behind(before, after, statement)
    promises_are_what_is_behind(before, unchecked, suggestions, statement, hidden)
  }

  if 0 <= test_index < before.size {
    steps = before[test_index].steps
    if range_list(0, steps.size).first_where(at => is_leftover(steps, other, at)) is some(writer) {
      // Without this lemma, the search is slow.
      count_is_at_most(
        unchecked,
        statement => checked.has(statement) and not is_promised(suggestions, statement),
        statement => is_behind(steps, statement, writer)
          and not is_promised(suggestions, statement),
      )
    }
  }
}

proof fn another_gains_no_more(
  before: List<Trace>,
  after: List<Trace>,
  count: Size,
  test_index: Size,
  other: Text,
  settings: Settings,
) {
  require not fits_any(settings.hidden, other)
  claim if analyze(before, settings) returns first
      and first.suggestions() returns all
      and analyze(after, settings) returns second {
    if count <= all.size and tries_another(before, after, all[..count], test_index, other) {
      gained(first.unchecked, second.checked, all[..count])
        <= if count < all.size { all[count].covers.size } else { 0 }
    }
  }

  if analyze(before, settings) returns first
      and first.suggestions() returns all
      and analyze(after, settings) returns second {
    if count <= all.size and tries_another(before, after, all[..count], test_index, other) {
      next_suggestion_covers_as_much(before, first.unchecked, all, count, settings.hidden)
      another_gains_what_it_would_cover(
        before,
        after,
        first.unchecked,
        second.checked,
        all[..count],
        test_index,
        other,
        settings.hidden,
      )
    }
  }
}
