// Why a suite's constant assertions are settled by its steps alone.

part of proved

proof fn constants_ignore_marks(before: [Trace], after: [Trace], first: [Run], second: [Run]) {
  require have_same_steps(before, after)
  require are_constant_assertions(first, before, before.size)
  require are_constant_assertions(second, after, after.size)
  claim second == first

  same_members_sorted(first, second, (a, b) => is_earlier(a, b))
}
