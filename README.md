# unchecked

A test can run every line and assert almost nothing. This Stet package shows what your tests ran but never checked. You give it a trace of each test, which lists the steps that the test ran, and what each one read and wrote. It doesn't record the traces for you. It follows values and branches backward from the assertions, and answers four questions:

- Which statements ran, but had no bearing on any assertion, and why? Those are *unchecked*.
- How does each *checked* statement reach an assertion? The answer is a *chain* of steps.
- Which assertions depend only on *test constants*? A test constant is a value that the test's own code makes from nothing, or from other test constants.
- What should you assert next? It suggests the *leftover values* that would check the most statements. A leftover value is what a location, such as a variable or a field, still holds when its test ends. A value that was overwritten isn't one.

Before you give it a large suite or many patterns, read [What it costs](#what-it-costs). The last two sections say [what's proved](#whats-proved) and [what's only tested](#whats-only-tested).

## Using it

Make a project, or go to one that you have, and add the package:

    stet new example tool empty
    cd example
    stet add PATH/TO/THIS/FOLDER local/unchecked

Put this in src/main.stet. It describes a test that works out the shipping and the tax, but only asserts that the shipping is free.

```stet
import local/unchecked { Step, Trace }

fn main() {
  steps: List<Step> = [
    Step { statement: "price = 120", writes: ["price"], is_test_code: true },
    Step { statement: "if price > 100", reads: ["price"] },
    Step { statement: "free = true", writes: ["free"], branch: 1 },
    Step { statement: "tax = price / 5", reads: ["price"], writes: ["tax"] },
    Step { statement: "assert free", reads: ["free"], is_assertion: true, is_test_code: true },
  ]

  report = unchecked.analyze([Trace { name: "checkout", steps }])
  Console.print(report.summary())
}
```

Then `stet run` prints:

```text
Checked 2 of the 3 statements that ran.

Ran but never checked:
  tax = price / 5

Values to check next:
  tax at the end of "checkout" would cover 1 more
```

## Writing a trace

A `Trace` has one test's `name` and its `steps`, in the order that they ran. Only a step's `statement` is required.

| A step's field | What to record |
|-|-|
| `statement` | A name that's the same for each run of the statement, in any test, such as `cart.py:12`. For an assertion, name the line that calls it, and not the helper. |
| `reads`, `writes` | Names of locations. Give each field, item and call's local variable its own. A step reads before it writes. |
| `branch` | The position in this trace, from 0, of the step that decided that this one would run. |
| `is_assertion` | Whether the step checks what it reads. An assertion may write too. |
| `is_test_code` | Whether the statement is the test's own. **Set this, or the test's constants count as the program's.** Test code carries influence, but isn't listed as checked or unchecked. |

## Reading the report

`analyze` takes a list of traces and returns a `Report`. It fails with `BadBranch` if a branch isn't an earlier step. A statement is checked if any test checks it, unless you've marked that test as [quarantined](#quarantined-tests) because its failures are ignored.

`analyze` also takes optional [settings](#settings). Their patterns can *hide* the locations that a test can't reach, and *excuse* the statements that need no check.

| A report's member | What it gives |
|-|-|
| `checked`, `unchecked`, `excused` | The program's statements, in the order that they first ran. |
| `reason(statement)` | Why the statement is unchecked (see [Reasons](#reasons)), or none for any other name. |
| `chain(statement)` | A shortest chain from the statement to an assertion, or none if it isn't checked. A tie goes to the chain that starts in the earliest test, at the earliest step. Each `Run` in it has a `trace`, a `step` and a `statement`. |
| `constant_assertions` | A `Run` for each assertion that saw nothing but test constants, every time that a test ran it. |
| `suggestions()` | Locations to assert at the end of a test. The first `covers` the most unchecked statements, and each later one the most of those that remain. |
| `unused_hidden`, `unused_excused` | The hidden patterns that match no location that any step writes, and the excused patterns that match no excused statement. Each is listed once, as it was spelled, in the order given. |
| `summary()` | All of that but the chains, as text, with a line for each finding. Checked and excused statements are only counted. Numbers are plain digits. A line break or a control character in a name or a pattern is shown as an escape, such as `\u{a}`. |
| `test_labels()` | How the summary and the demo mention each test, before any escapes: its name in quotes, and then its position from 0 if another test has exactly the same name, as in `"t" #1`. |
| `traces`, `settings` | What you gave it. |

It knows only what the traces say. A statement that matters because of what it skipped, such as an `if` that didn't overwrite a value, is unchecked unless a step names it as its `branch`.

## Settings

Pass settings to `analyze` to keep some locations and statements out of its advice:

    settings = unchecked.Settings { hidden: ["call*.*", "*._*"], excused: ["log.py:*"] }
    report = unchecked.analyze(traces, settings)

- `hidden` matches the locations that a test can't reach, such as a finished call's locals and private fields. They're never suggested.
- `excused` matches the statements that need no check, such as logging. One that isn't checked is listed as excused instead of unchecked, and no suggestion lists or counts it. One that's checked stays checked.

Both default to empty, and what they match still carries influence.

A pattern matches a whole name, and case matters. Reading from the left, `\*` stands for one star, `\\` for one backslash, and a bare `*` for any characters, or none. Every other character stands for itself, and so does any other backslash, even at the end. To match just one name, put a backslash before each of its stars and backslashes, as in `y = a \* b`.

To match all that's under the folder `src\vendor`, write `src\\vendor\\*`. With one backslash before the star, it would match only the name `src\vendor*`. Stet's backticks take a pattern as it is, but in JSON each backslash is doubled again:

    Settings { excused: [`src\\vendor\\*`] }
    {"excused": ["src\\\\vendor\\\\*"]}

## Reasons

A `Reason` has a `kind`, which is the first of these that holds for any of the statement's runs, and the first `run` for which it holds.

| Kind | What would check the statement |
|-|-|
| `:assertable(location)` | Asserting that location at the end of the run's test. |
| `:hidden(location)` | The same, but the location is hidden. |
| `:lost` | No value that's left at a test's end. Quarantined tests don't count, so one of them may still leave or assert its value. The run is the statement's first, even if that's in a quarantined test. |

If the run reached several locations of that kind, the one with the latest write is given, and then that step's first.

## Quarantined tests

Mark a test whose failures are ignored, since it can't stop a bug. The mark is false unless given, in JSON too.

    Trace { name: "flaky", steps, is_quarantined: true }

- None of its assertions checks anything, not even one of the program's, and no chain is in it.
- Asserting one of its leftover values would check nothing either, so no suggestion or reason names one.
- A lost statement's line in the summary is `a (reaches only quarantined tests, such as "flaky")` if, in such a test, it's an assertion or had a bearing on an assertion or on a leftover value, hidden or not. The line names the earliest such test. Any other lost statement `leaves nothing to check`.
- Its statements still count as having run. It keeps its position, its constant assertions are listed, its writes use hidden patterns, and a bad branch in it is refused.

## The demo

`Trace` and `Settings` can be read from JSON, so the tracer can be in any language. demo/main.stet reads such files, and prints the summary and the chains that you ask for. It refuses unknown fields. Run these in the package's folder:

    stet build demo/main.stet -o tmp/demo
    tmp/demo demo/cart.json "cart:1 total = price"
    tmp/demo --settings demo/settings.json demo/cart.json

Each word after the traces' file has to be a checked, unchecked or excused statement. Otherwise the demo prints nothing on standard output, names the first other word on standard error, and exits with 2.

## What it costs

These figures are measured, and not proved.

**An analysis is quick.** With no settings, a million steps take up to half a second. That includes working out the reasons, so `reason` only looks one up.

**Many patterns slow it.** One match takes linear time, but each pattern is tried on each name.

- 100 hidden patterns add about 6 seconds to the analysis and summary of a million locations.
- Hidden patterns are tried on each write, even if every write is to one location. With 1,000 that match nothing, a million writes took 30 seconds in the demo.
- Exact names add up too. Excusing 20,000 of 100,000 statements by name took 6 seconds in the demo.

**The suggestions can take far longer, and so can the summary,** which includes them. Each 64 unchecked statements make two passes over the steps that they reach.

- With 10,000 of them behind each of a million steps, as in test/large.stet, that takes about 5 seconds.
- The summary of 500,000 unchecked statements, each feeding the next, took a minute in the demo.
- Ties at every turn slow the suggestions too. A suite of about a million steps took 73 seconds in the demo. Its one long test shared a statement with each of 600 short ones, and tied with each in turn for the next suggestion, so its steps were counted again every time.

**Memory is in proportion to what you give it.** `analyze`, `suggestions()` and `summary()` each need a few hundred bytes a step, and about a kilobyte a test. The summary's own text is extra, since it can repeat a long name on many lines.

**Your first release takes about half a minute,** since it repeats the package's proofs that rule out panics. Before that, `stet add` can take over a minute.

## What's proved

These hold for any traces and settings. They're about the report's answers, and not the summary's text. A rule that compares two analyses supposes that nothing else changes between them.

**Calls**

- `analyze`, `chain`, `reason`, `suggestions`, `test_labels` and `summary` always end, and never panic, unless memory runs out.
- `analyze` refuses traces exactly when a branch isn't an earlier step, and `BadBranch` names the first such branch.

**What's checked**

- A read depends on the latest earlier write to its location in the same test, and on no other.
- A statement of the program is checked exactly when, in a test that isn't quarantined, it's an assertion or an assertion depends on it through reads and branches.
- Every statement of the program that ran is exactly one of checked, unchecked and excused, and nothing else is. Each is listed once, in the order that they first ran.
- Just the checked statements have chains. A chain starts at a run of its statement, follows real dependencies and ends at an assertion, in a test that isn't quarantined. No chain in any such test is shorter, and none that's as short starts earlier.
- An assertion is constant in a test exactly when none of its runs there depended on a statement of the program, or on a value from before the trace. It's listed once for that test, at its first run, and the list is in running order.

**Changing the tests**

- A checked statement stays checked when you add an assertion anywhere, turn a step into an assertion, or add tests at the end. The exception is a new assertion that overwrites a value without reading it, when a later step had read that value.
- Quarantining tests never makes a statement checked, and changes neither which statements ran nor the constant assertions.

**Settings**

- Settings never change the checked statements, their chains or the constant assertions.
- A statement that ran is excused exactly when it isn't checked and matches an excused pattern.
- Patterns match as "Settings" says, byte by byte. A name with a backslash before each star and each backslash matches that name and no other. `unused_hidden` and `unused_excused` are as the report's table says.

**Suggestions and reasons**

- Each suggestion names a value that's left at the end of a test, where the value isn't hidden and the test isn't quarantined. It lists at least one statement, and just the unchecked ones behind that value that no earlier suggestion lists.
- No other such value would add more, and after the last suggestion none would add any. A tie goes to the earlier test, then the later write, then the step's first location. Fewer values, chosen another way, might still cover as much.
- Just the unchecked statements have reasons, each with the kind, the run and the location that "Reasons" describes. A statement is called assertable exactly when a suggestion lists it.
- The summary chooses `leaves nothing to check` for just the unchecked statements that aren't assertions and had no bearing on any assertion or leftover value, in any test. It chooses `reaches only quarantined tests` for just the other lost ones, with the earliest such test. Turning that choice into a line is only tested.

**Following the advice**

Here, to assert a location is to add an assertion of it at the end of a test. That assertion is test code, writes nothing and has no branch.

- If you assert the first few suggestions, the unchecked statements that become checked are just those that they listed. Excused ones may become checked too.
- If you assert another location that isn't hidden in place of the next suggestion, you check no more of the remaining unchecked statements than that suggestion listed.
- If you assert a reason's location in its test, the statement becomes checked.

The terms are defined in analysis/meaning.stet and at the tops of analysis/constants.stet and analysis/reasons.stet. The rules about one call are on that call in unchecked.stet, and those that compare two analyses or two answers are in proved.stet. The rules about matching are in analysis/patterns.stet, and the summary's choice is in summary.stet.

A project that adds the package can say `must terminate`, and can prove `claim never panics` of a function that calls the package. But `must not panic` there is refused, since it doesn't use the package's claims.

## What's only tested

The summary's text and its escapes, the tests' labels, reading traces and settings from JSON and the demo have example tests. The demo isn't proved free of panics.

The lists, the chains' lengths and starts, the constant assertions, the suggestions, the reasons, the unused patterns and the summary's findings are also compared with a slow model on random suites, settings and quarantine marks, in case a definition in analysis/meaning.stet is wrong. The model matches patterns by characters, which tests that matching bytes comes to the same.

Speed and memory are only tested. test/large.stet runs traces of a million steps, and test/growth.stet holds suites of many shapes to 1,000 bytes a step. slow/caller.sh releases this page's first example in a project of its own, and checks what it prints.
