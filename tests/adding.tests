import unchecked { Step, analyze }
import ./helpers { assertion, report_on, run }
import ./mixes { each_mix }

test "an assertion that's inserted anywhere loses no checked statement" (seed: u64, reads: u8) {
  before = each_mix(seed)
  traces = before.traces

  // As in `assert stack.pop() == 3`, it may change what it reads, or keep a value of its own.
  location = "v{reads % 4}"
  added = Step { ..assertion(location), writes: each([], [location], ["new"]) }
  for gap in 0..=traces[0].steps.size {
    var longer = traces
    for edit step in longer[0].steps {
      if step.branch is some(branch) and branch >= gap { step.branch = branch + 1 }
    }

    longer[0].steps.insert(gap, added)
    expect Set.of(analyze(longer, before.settings).checked).has_all(Set.of(before.checked))
  }
}

// This is the one exception, which NOTES.md explains.
test "an assertion that overwrites a value without reading it cuts off the earlier write" {
  overwriting = Step { ..assertion(""), writes: ["x"] }
  expect report_on([run("a", writes: "x"), overwriting, assertion("x")]).unchecked == ["a"]
}
