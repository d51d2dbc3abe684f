# Reviews

## 2027-01-08, at cc80320

**No bug found.**

### What I tried

- I compared a caller's answers with a separate model in Python, on 20,300 random suites with settings, quarantine marks, many ties, bad branches and odd names. 300 of them drew on 70 to 400 statements. Every list, chain, reason, suggestion and summary agreed.
- I gave the demo files that were empty, cut short, doubled, piped or deeply nested, and ones with repeated, null or mistyped fields, huge branches, control characters and text that looks like an escape. Each was read rightly or refused with a message.
- I timed 22 large inputs, including a million empty tests, a step with a million reads, near ties among a million leftovers, and patterns of 100,000 bytes. All but those in item 2 took about 10 seconds or less.
- slow/caller.sh passes. A caller can say `must terminate` and prove `claim never panics`, and `must not panic` is refused, all as README.md says.

### For the owner to decide

README.md or NOTES.md names each of the first five, and the spec leaves the last two open. I saw them all, and any could hurt a user.

1. **The summary gives a false reason for a statement that only a quarantined test guards.** In the quarantined test "flaky", `a` writes `x`, and test code asserts `x`. The line is `a (leaves nothing to check, first run in "flaky")`, though `a` leaves `x` and the test even asserts it. A reader could take `a` for dead code, when the test is what needs mending. This is the usual result of quarantining a test, and is NOTES.md's open question.
2. **The summary can take minutes when the analysis takes a second.** In one test with no assertion, every step reads and writes `x`, and the statements run in turn. The one suggestion is `x`. A caller can't get the summary without waiting for it.

   | Steps | Statements | `analyze` | `summary()` |
   |-|-|-|-|
   | 1,000,000 | 10,000 | 0.2 s | 4 s |
   | 1,000,000 | 30,000 | 0.2 s | 11 s |
   | 5,000,000 | 50,000 | 1.2 s | 92 s |
   | 250,000 | 250,000 | 0.1 s | 11 s |
   | 500,000 | 500,000 | 0.2 s | 49 s |

   With a million of each, I stopped the demo after 150 seconds.
3. **A tracer that leaves out `is_test_code` can get a perfect score, with no warning.** For just `n = 1` and `assert n`, both unmarked, the whole summary is `Checked 2 of the 2 statements that ran.` The test ran none of the program, and its constant assertion isn't listed.
4. **An `if` that matters for what it skipped is called unchecked.** `x = 1` runs, `if c` skips a write to `x`, and a test asserts `x`. The line is `if c (leaves nothing to check, first run in "t")`, though the other branch would have failed the test.
5. **Adding an assertion can shrink the checked set, which SPEC.md says never happens.** `a` writes `x`, and a test asserts `x`. Put between them an assertion that writes `x` and reads nothing, and `a` becomes unchecked. The spec's rule about the latest write demands that, so one of its two rules needs the exception.
6. **Tests with the same name can't be told apart in the summary.** Two tests are named "t". In one `a` writes `x`, and in the other `b` does. The line `x at the end of "t" would cover 1 more` appears twice. Each `Run` does have its test's position.
7. **The demo takes any word after the file for a statement.** A misspelled `A` gets `No assertion checks A`, as an unchecked statement would. `demo traces.json --settings s.json` prints the summary without the settings, then `No assertion checks --settings`, and exits with 0.

## 2027-01-08, at c7d01c9

**No bug found.** This review looked where the one above didn't, and its seven items still stand, since the code hasn't changed.

### What I tried

- I ran 500 generated programs with nested branches and loops, each under three tests, some quarantined. The right answers came from marking each statement's result in turn and seeing which values the mark reached. The unchecked statements and the kinds of their reasons all agreed. Then I asserted the suggestions one at a time. Each checked as many as it promised, and left the later ones as they were.
- I compared 20 suites of 2,500 to 19,000 statements, with up to 3,585 suggestions, with a plain greedy choice in Python. Every suggestion agreed.
- I called the package from another project under `stet run`, `stet test` and `stet build`, from 16 tasks that shared a report, and through a JSON round trip. `stet prove deps` passes there. Seven ways to change a report from outside were all refused by the compiler.
- I gave the demo half surrogate pairs, bad UTF-8, UTF-16, a byte-order mark, escaped names and keys, branches such as `0.0` and `"0"`, and Unicode line separators. Each was read rightly or refused. A file of 450 MB and 5 million steps took 10 seconds.
- I timed long lists of patterns, near misses in names of 5 MB, branches nested 2 million deep, steps that each read and write 3,000 locations, and asking for all of 333,000 chains. All but those in items 1 and 3 took under 5 seconds.

### For the owner to decide

1. **The summary can be slow for a cause that README.md doesn't give.** Take `n` small tests, and then a big one, with no assertions. Small test `t`, from 0, runs `shared{t}` and then `n - t` statements of its own, and every step reads and writes `x`. The big test runs all of the shared statements in the same way, and then `store` reads `x` and writes a new location, many times. Only `n + 1` statements reach those steps, so README's two passes for each 64 would take well under a second.

   | `n` | Runs of `store` | `summary()` | With one statement less in each small test |
   |-|-|-|-|
   | 100 | 500,000 | 7 s | 0.2 s |
   | 600 | 800,000 | 69 s | 0.9 s |

   I don't count it as a bug, since the big test has to tie for first place at every turn, and I found no natural suite that does. With 600 more statements in each small test, the second row took 6 seconds.
2. **A name with a `*` in it can't be matched exactly, so a pattern can excuse more than was meant.** README's examples name statements by their source text. The excused pattern `y = a * b` also excuses `y = a - fee - b`, and since the summary only counts excused statements, nothing shows it. Likewise, hiding `*p` hides `result.tip`. That's the rule as it was asked for, which has no way to escape a star.
3. **Patterns cost time for each write, and not only for each name.** A million steps all write `self.total`. `analyze` takes 0.2 s with no settings, 2.7 s with 100 stale hidden patterns such as `*.field7`, and 27 s with 1,000, though there's one location. Patterns with no star add up too: excusing 20,000 of 100,000 statements by their exact names takes 7 s.
4. **The summary's first line writes its numbers in two ways,** as in `Checked 1200 of the 2,300 statements that ran, and excused 1100.` A script that reads the total could work on a small suite, and then take 2,300 for 2.
