# Notes

## Open questions about the spec

- **What is a test constant?** The fields that the spec lists can't tell `expected = 5` in a test from `return 5` in the program. So a step has one more, `is_test_code`. Test code carries influence, but its statements aren't counted as executed, checked or unchecked. A trace that never sets the field is all program, so `expected = 5` and then `assert expected == 5` isn't reported as constant there, and nothing warns of that. The alternative is to require the field, which would refuse a trace that has just the spec's fields.
- **May an assertion write?** It may. One that changes what it reads, as `assert stack.pop() == 3` does, breaks no rule. But one that's added in the middle of a test, and overwrites a value without reading it, cuts the earlier write off from the later steps that read it. Rules 1 and 3 can't both hold there, and rule 1 wins, since the earlier write really has lost its bearing. The alternative is to refuse such traces.
- **What is a leftover value?** It's taken to be what a location holds when the test ends, since one more assertion could read that. A value that was overwritten isn't one, so a statement whose results are all overwritten gets no suggestion. The alternative is to suggest assertions in the middle of a test too.

## Rules that must always hold

1. A read depends only on the latest earlier write to that location, in the same test.
2. Every statement that ran is either checked or unchecked, and nothing else is. It's checked exactly when one of its runs had a bearing on an assertion.
3. Adding an assertion never makes a checked statement unchecked, unless it overwrites a value without reading it (see above).
4. Each checked statement comes with a chain of steps that really leads to an assertion, and no chain is shorter.
5. An assertion is called constant exactly when nothing but the test's own constants reached it.
6. If I assert the suggested values in turn, each covers just the statements that I was promised, and no other leftover value would have covered more in its place.
7. No list has a statement twice, or a test's assertion twice, so the summary's counts are true.
8. No traces make a call panic or run forever.
9. A call's memory is in proportion to the traces.

## Other rules that a user would notice

- Statements and locations are the same only if they're spelled exactly the same.
- A location that's read before any write holds a value from outside. It isn't an error, and it isn't a test constant.
- An assertion that a branch of the program governs isn't constant, even if it reads nothing.
- An assertion that isn't marked as test code is a statement of the program, and checks itself. It's still called constant if only test constants reached it.
- Of chains that are equally short, the one that starts in the earliest test, at the earliest step, is given.
- Suggestions are chosen one at a time, so they may not be the fewest that would do. A tie goes to the earlier test, then the later write, then the step's first location. A value that would cover nothing new isn't suggested.
