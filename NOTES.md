# Notes

## Rules that must always hold

1. A read depends only on the latest earlier write to that location, in the same test.
2. Every statement of the program that ran is exactly one of checked, unchecked and excused, and nothing else is. It's checked exactly when one of its runs had a bearing on an assertion in a test that isn't quarantined, and excused exactly when it isn't checked and matches an excused pattern.
3. Adding an assertion never makes a checked statement unchecked or excused, unless it overwrites a value without reading it. There rule 1 wins, since the earlier write really has lost its bearing.
4. Each checked statement comes with a chain of steps that really leads to an assertion, in a test that isn't quarantined, and no chain in such a test is shorter.
5. An assertion is called constant exactly when nothing but the test's own constants reached it.
6. If I assert the suggested values in turn, each covers just the unchecked statements that I was promised. It may check excused ones besides. No suggestion names a hidden location or is in a quarantined test, and no leftover value that isn't hidden would have covered more unchecked statements in its place.
7. No list has a statement twice, a pattern twice, or a test's assertion twice, so the summary's counts are true.
8. No traces or settings make a call panic or run forever.
9. A call's memory is in proportion to the traces and the settings. The summary also needs room for its own text, which can repeat a test's or a location's name on many lines.
10. Settings never change the checked statements, their chains or the constant assertions.
11. Just the unchecked statements have reasons. One is called assertable exactly when a suggestion lists it, and asserting the location given with any reason, at the end of that test, really checks it.
12. Quarantining a test never makes a statement checked, and changes neither which statements ran nor the constant assertions.
13. The summary says that a statement leaves nothing to check only if it had no bearing on any assertion or leftover value, in any test.
14. Every name has a pattern that matches it and no other: the name, with a backslash before each star and each backslash.

## Other rules that a user would notice

- A test constant is what a step marked `is_test_code` makes from nothing, or from other test constants. The field is optional, and a trace that never sets it is all program, with no warning.
- An assertion may write.
- A leftover value is what a location holds when its test ends. A value that was overwritten isn't one, and is never suggested.
- Statements and locations are the same only if they're spelled exactly the same.
- A location that's read before any write holds a value from outside. It isn't an error, and it isn't a test constant.
- An assertion that a branch of the program governs isn't constant, even if it reads nothing.
- An assertion that isn't marked as test code is a statement of the program, and checks itself, unless its test is quarantined. It's still called constant if only test constants reached it.
- Of chains that are equally short, the one that starts in the earliest test, at the earliest step, is given.
- Suggestions are chosen one at a time, so they may not be the fewest that would do. A tie goes to the earlier test, then the later write, then the step's first location. A value that would cover nothing new isn't suggested.
- A write by test code, or in a quarantined test, counts as a use of a hidden pattern. A read doesn't.
