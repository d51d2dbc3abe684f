# Notes

## Rules that must always hold

1. A read depends only on the latest earlier write to that location, in the same test.
2. Every statement of the program that ran is exactly one of checked, unchecked and excused, and nothing else is. It's checked exactly when one of its runs had a bearing on an assertion in a test that isn't quarantined, so no setting changes that, and quarantining a test never makes it so. It's excused exactly when it isn't checked and matches an excused pattern. A statement in a quarantined test still ran.
3. Adding an assertion never makes a checked statement unchecked or excused, unless it overwrites a value without reading it. There rule 1 wins, since the earlier write really has lost its bearing.
4. Each checked statement comes with a chain of steps that really leads to an assertion, in a test that isn't quarantined. No chain in such a test is shorter, and it's the same chain whatever the settings.
5. An assertion is called constant exactly when nothing but the test's own constants reached it, whatever the settings, and whether or not its test is quarantined.
6. If I assert the suggested values in turn, each covers just the unchecked statements that I was promised. It may check excused ones besides. No suggestion names a hidden location or is in a quarantined test, and no leftover value that isn't hidden would have covered more unchecked statements in its place.
7. Just the unchecked statements have reasons, and the reasons are true. A statement is called assertable exactly when a suggestion lists it. Asserting the location given with any reason, at the end of that test, really checks it. The summary says that it leaves nothing to check only if it had no bearing on any assertion or leftover value, in any test.
8. No list has a statement twice, a pattern twice, or a test's assertion twice, so the summary's counts are true.
9. Every name has a pattern that matches it and no other: the name, with a backslash before each star and each backslash.
10. No traces or settings make a call panic, run forever or need memory out of proportion to them. The summary also needs room for its own text, which can repeat a test's or a location's name on many lines.

## Other rules that a user would notice

- A trace that never sets `is_test_code` is all program, with no warning.
- Statements and locations are the same only if they're spelled exactly the same.
- A location that's read before any write holds a value from outside. It isn't an error, and it isn't a test constant.
- An assertion that a branch of the program governs isn't constant, even if it reads nothing.
- An assertion that isn't marked as test code is still called constant if only test constants reached it, so it can be both checked and constant.
