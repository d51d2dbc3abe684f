# unchecked

A test can run every line and assert almost nothing. Give this Stet package the traces of your tests, and it follows data and control dependencies backward from their assertions, to find:

- the statements that ran but had no bearing on anything that was checked
- for each checked statement, a chain of steps that leads to an assertion
- the assertions that depend only on the test's own constants
- the leftover values whose checking would cover the most

## Using it

Add it to your project with `stet add PATH/TO/THIS/FOLDER local/unchecked`.

```stet
import local/unchecked { Step, Trace }

fn main() {
  steps: List<Step> = [
    Step { statement: "price = 120", writes: ["price"], is_test_code: true },
    Step { statement: "if price > 100", reads: ["price"] },
    Step { statement: "free = true", writes: ["free"], branch: 1 },
    Step { statement: "tax = price / 5", reads: ["price"], writes: ["tax"] },
    Step { statement: "assert free", reads: ["free"], is_assertion: true, is_test_code: true },
  ]

  report = unchecked.analyze([Trace { name: "checkout", steps }])
  Console.print(report.summary())
}
```
```text
Checked 2 of the 3 statements that ran.

Ran but never checked:
  tax = price / 5

Values to check next:
  tax at the end of "checkout" would cover 1 more
```

A `Trace` has one test's steps, in the order that they ran. Only a step's `statement` is required.

| A step's field | What to record |
|-|-|
| `statement` | A name that's the same for each run of the statement, in any test, such as `cart.py:12`. For an assertion, name the line that calls it, and not the helper. |
| `reads`, `writes` | Names of locations. Give each field, item and call's local variable its own. A step reads before it writes. |
| `branch` | The position in this trace, from 0, of the step that decided that this one would run. |
| `is_assertion` | Whether the step checks what it reads. |
| `is_test_code` | Whether the statement is the test's own. **Set this, or the test's constants count as the program's.** Test code carries influence, but isn't listed as checked or unchecked. |

`analyze` takes a list of traces, and fails with `BadBranch` if a branch isn't an earlier step. A statement is checked if any test checks it.

| A report's member | What it gives |
|-|-|
| `checked`, `unchecked` | The program's statements, in the order that they first ran. |
| `chain(statement)` | A shortest chain from the statement to an assertion, or none if it isn't checked. Each `Run` in it has a `trace`, a `step` and a `statement`. |
| `constant_assertions` | A `Run` for each assertion that saw nothing but test constants, every time that a test ran it. |
| `suggestions()` | Locations to assert at the end of a test. The first `covers` the most unchecked statements, and each later one the most of those that remain. |
| `summary()` | All of that but the chains, as text. |
| `traces` | The traces that you gave it. |

It knows only what the traces say. A statement that matters because of what it skipped, such as an `if` that didn't overwrite a value, is unchecked unless a step names it as its `branch`. And a suggestion may name a local variable that the test can't reach, unless you record the end of its scope as a write by test code.

## The demo

`Trace` can be read from JSON, so the tracer can be in any language. demo/main.stet reads such a file, and prints its summary and the chains that you ask for.

    stet build demo/main.stet -o tmp/demo
    tmp/demo demo/cart.json "cart:1 total = price"

## What's proved

These hold for every call that returns. The terms are defined in analysis/meaning.stet.

- A read depends on the latest earlier write to its location in the same test, and on no other.
- A statement of the program is reported as checked exactly when one of its runs is an assertion, or one depends on it through reads and branches.
- Every statement of the program that ran is either checked or unchecked, never both, and nothing else is listed.
- Adding an assertion anywhere, turning a step into one, or adding tests at the end never makes a checked statement unchecked (proved.stet). This leaves out an added assertion that writes a location which a later step reads.
- Just the checked statements have chains. Each starts at a run of its statement, follows real dependencies and ends at an assertion.
- An assertion is reported as constant exactly when, each time that the test ran it, it depended on no statement of the program and no value from before the trace.
- Traces are refused exactly when a branch isn't an earlier step.

## What's only tested

The suggestions, that chains are the shortest, and that the lists are in order and have no repeats are compared with a slow model on random suites. Another test asserts each suggestion, and sees that it checks just what it promised. The summary and JSON have example tests. Indexes and sums that aren't proved safe are checked at run time.

test/large.stet runs traces of a million steps, which take half a second to analyze. `suggestions()` and `summary()` also make a pass over a trace for each 64 unchecked statements, and keep those that are behind each leftover. With 10,000 of them behind each of 100,000 leftovers, the whole run takes about 2 seconds and 730 MB.
