import unchecked { BadBranch, Reason, Run, Settings, Step, Trace, analyze }
import ./helpers { assertion, run, set_up }
import ./mixes { each_mix }

fn flaky(steps: List<Step>) -> Trace { Trace { name: "flaky", steps, is_quarantined: true } }

fn steady(steps: List<Step>) -> Trace { Trace { name: "steady", steps } }

// Gives the test and the step of each run in a statement's chain.
fn links(traces: List<Trace>, statement: Str) -> List<(Size, Size)>? {
  analyze(traces).chain(statement).map(chain => chain.map(link => (link.trace, link.step)))
}

test "a quarantined test's statements ran, but it checks none of them" {
  steps: List<Step> = [run("a", writes: "x"), assertion("x"), set_up("reset", writes: "x")]
  report = analyze([flaky(steps)])
  expect report.checked == [] and report.unchecked == ["a"] and report.chain("a") is none

  unmarked = each(steady(steps), Trace { ..flaky(steps), is_quarantined: false })
  expect analyze([unmarked]).checked == ["a"]
  expect links([unmarked], "a") == [(0, 0), (0, 1)]
}

test "a statement that another test checks has its chain there, even if that's longer" {
  short: List<Step> = [run("a", writes: "x"), assertion("x")]
  long = steady([run("b", writes: "w"), run("a", "w", "x"), run("c", "x", "y"), assertion("y")])
  expect analyze([flaky(short), long]).checked == ["a", "b", "c"]
  expect links([flaky(short), long], "a") == [(1, 1), (1, 2), (1, 3)]
  expect links([long, flaky(short)], "a") == [(0, 1), (0, 2), (0, 3)]
  expect links([steady(short), long], "a") == [(0, 0), (0, 1)]
}

test "a value is suggested in a test where asserting it would count" {
  steps: List<Step> = [run("a", writes: "x"), assertion("x"), set_up("reset", writes: "x")]
  expect analyze([steady([run("a", writes: "x")]), flaky(steps)]).summary() == """
    Checked 0 of the 1 statement that ran.

    Ran but never checked:
      a

    Values to check next:
      x at the end of "steady" would cover 1 more
    """
}

test "a quarantined test's value isn't suggested, even if it has more behind it" {
  steps: List<Step> = [run("a", writes: "x"), run("b", "x", "y")]
  expect analyze([flaky(steps), steady(steps[..1])]).summary() == """
    Checked 0 of the 2 statements that ran.

    Ran but never checked:
      a
      b (reaches only quarantined tests, such as "flaky")

    Values to check next:
      x at the end of "steady" would cover 1 more
    """
}

test "a statement that only a quarantined test guards doesn't look dead" {
  steps: List<Step> = [
    run("a", writes: "x"),
    assertion("x"),
    set_up("reset", writes: "x"),
    run("b", writes: "y"),
    run("c"),
    Step { statement: "guard", reads: ["n"], is_assertion: true },
  ]

  report = analyze([flaky(steps)], each(Settings {}, Settings { hidden: ["y"] }))
  expect report.unchecked.all(statement => report.reason(statement)?.kind == :lost)
  expect report.summary() == """
    Checked 0 of the 4 statements that ran.

    Ran but never checked:
      a (reaches only quarantined tests, such as "flaky")
      b (reaches only quarantined tests, such as "flaky")
      c (leaves nothing to check, first run in "flaky")
      guard (reaches only quarantined tests, such as "flaky")
    """
}

test "the summary names the earliest quarantined test reached, and the reason the first run" {
  report = analyze([
    steady([run("a")]),
    Trace { ..flaky([run("a")]), name: "slow" },
    flaky([run("a", writes: "x")]),
    Trace { ..flaky([run("a", writes: "x")]), name: "late" },
  ])

  expect report.summary().lines()[3..] == [`  a (reaches only quarantined tests, such as "flaky")`]
  expect report.reason("a")
    == Reason { kind: :lost, run: Run { trace: 0, step: 0, statement: "a" } }
}

test "in a quarantined test, an assertion of the program doesn't check itself" {
  steps: List<Step> = [Step { statement: "guard", reads: ["n"], is_assertion: true }]
  expect analyze([flaky(steps)]).unchecked == ["guard"]

  settings = Settings { excused: ["guard"] }
  marked = analyze([flaky(steps)], settings)
  expect marked.excused == ["guard"] and marked.unused_excused == []

  unmarked = analyze([steady(steps)], settings)
  expect unmarked.checked == ["guard"] and unmarked.unused_excused == ["guard"]
}

test "a quarantined test's constant assertions are listed, and its bad branch is refused" {
  constant = set_up("five", writes: "n")
  expect analyze([flaky([constant, assertion("n")])]).constant_assertions
    == [Run { trace: 0, step: 1, statement: "assert n" }]
  expect analyze([flaky([constant, assertion("n", branch: 1)])]) fails BadBranch {
    trace: 0,
    step: 1,
    branch: 1,
  }
}

test "a write in a quarantined test uses a hidden pattern" {
  report = analyze([flaky([run("a", writes: "_h")])], Settings { hidden: ["_*", "tmp*"] })
  expect report.unused_hidden == ["tmp*"]
}

test "quarantining checks nothing new, and keeps what ran and what's constant" (seed: u64) {
  before = each_mix(seed)
  for index in 0..before.traces.size {
    var traces = before.traces
    traces[index].is_quarantined = true
    after = analyze(traces, before.settings)
    expect Set.of(before.checked).has_all(Set.of(after.checked))
    expect Set.of(after.checked + after.unchecked + after.excused)
      == Set.of(before.checked + before.unchecked + before.excused)
    expect after.constant_assertions == before.constant_assertions
  }
}
