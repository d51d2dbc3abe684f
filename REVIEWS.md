# Reviews

## 2027-01-08, at cc80320

**No bug found.**

### What I tried

- I compared a caller's answers with a separate model in Python, on 20,300 random suites with settings, quarantine marks, many ties, bad branches and odd names. 300 of them drew on 70 to 400 statements. Every list, chain, reason, suggestion and summary agreed.
- I gave the demo files that were empty, cut short, doubled, piped or deeply nested, and ones with repeated, null or mistyped fields, huge branches, control characters and text that looks like an escape. Each was read rightly or refused with a message.
- I timed 22 large inputs, including a million empty tests, a step with a million reads, near ties among a million leftovers, and patterns of 100,000 bytes. All but those in item 2 took about 10 seconds or less.
- slow/caller.sh passes. A caller can say `must terminate` and prove `claim never panics`, and `must not panic` is refused, all as README.md says.

### For the owner to decide

README.md or NOTES.md names each of the first five, and the spec leaves the last two open. I saw them all, and any could hurt a user.

1. **The summary gives a false reason for a statement that only a quarantined test guards.** In the quarantined test "flaky", `a` writes `x`, and test code asserts `x`. The line is `a (leaves nothing to check, first run in "flaky")`, though `a` leaves `x` and the test even asserts it. A reader could take `a` for dead code, when the test is what needs mending. This is the usual result of quarantining a test, and is NOTES.md's open question.
2. **The summary can take minutes when the analysis takes a second.** In one test with no assertion, every step reads and writes `x`, and the statements run in turn. The one suggestion is `x`. A caller can't get the summary without waiting for it.

   | Steps | Statements | `analyze` | `summary()` |
   |-|-|-|-|
   | 1,000,000 | 10,000 | 0.2 s | 4 s |
   | 1,000,000 | 30,000 | 0.2 s | 11 s |
   | 5,000,000 | 50,000 | 1.2 s | 92 s |
   | 250,000 | 250,000 | 0.1 s | 11 s |
   | 500,000 | 500,000 | 0.2 s | 49 s |

   With a million of each, I stopped the demo after 150 seconds.
3. **A tracer that leaves out `is_test_code` can get a perfect score, with no warning.** For just `n = 1` and `assert n`, both unmarked, the whole summary is `Checked 2 of the 2 statements that ran.` The test ran none of the program, and its constant assertion isn't listed.
4. **An `if` that matters for what it skipped is called unchecked.** `x = 1` runs, `if c` skips a write to `x`, and a test asserts `x`. The line is `if c (leaves nothing to check, first run in "t")`, though the other branch would have failed the test.
5. **Adding an assertion can shrink the checked set, which SPEC.md says never happens.** `a` writes `x`, and a test asserts `x`. Put between them an assertion that writes `x` and reads nothing, and `a` becomes unchecked. The spec's rule about the latest write demands that, so one of its two rules needs the exception.
6. **Tests with the same name can't be told apart in the summary.** Two tests are named "t". In one `a` writes `x`, and in the other `b` does. The line `x at the end of "t" would cover 1 more` appears twice. Each `Run` does have its test's position.
7. **The demo takes any word after the file for a statement.** A misspelled `A` gets `No assertion checks A`, as an unchecked statement would. `demo traces.json --settings s.json` prints the summary without the settings, then `No assertion checks --settings`, and exits with 0.
