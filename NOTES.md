# Notes

## Open questions about the spec

- **What is a test constant?** The fields that the spec lists can't tell `expected = 5` in a test from `return 5` in the program. So a step has one more, `is_test_code`. Test code carries influence, but its statements aren't counted as executed, checked or unchecked. A trace that never sets the field is all program.
- **May an assertion write?** It may. But one that's added in the middle of a test, and overwrites a value that a later step reads, cuts the earlier write off from that step. Rules 1 and 3 can't both hold there, and rule 1 wins, since the earlier write really has lost its bearing.
- **What is a leftover value?** It's taken to be what a location holds when the test ends, since one more assertion could read that. A value that was overwritten isn't one.

## Rules that must always hold

1. A read depends only on the latest earlier write to that location, in the same test.
2. Every statement that ran is either checked or unchecked, and nothing else is. It's checked exactly when one of its runs had a bearing on an assertion.
3. Adding an assertion never makes a checked statement unchecked.
4. Each checked statement comes with a chain of steps that really leads to an assertion.
5. An assertion is called constant exactly when nothing but the test's own constants reached it.
6. If I assert a suggested value, I cover just the statements that I was promised, and no other leftover value would have covered more.
