// Why a suite's constant assertions are settled by its steps alone.

part of proved

import /analysis/constants { are_constant_assertions }
import /analysis/meaning { is_earlier }

proof fn constants_ignore_marks(before: List<Trace>, after: List<Trace>, settings: Settings) {
  require have_same_steps(before, after)
  claim if analyze(before, settings) returns first and analyze(after, settings) returns second {
    second.constant_assertions == first.constant_assertions
  }

  if analyze(before, settings) returns first and analyze(after, settings) returns second {
    steps_settle_constants(before, after, first.constant_assertions, second.constant_assertions)
  }
}

proof fn steps_settle_constants(before: [Trace], after: [Trace], first: [Run], second: [Run]) {
  require have_same_steps(before, after)
  require are_constant_assertions(first, before, before.size)
  require are_constant_assertions(second, after, after.size)
  claim second == first

  same_members_sorted(first, second, (a, b) => is_earlier(a, b))
}
