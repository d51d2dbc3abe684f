fn update(statement: Str) -> Step { Step { statement, reads: ["x"], writes: ["x"] } }

test "what one test covers is taken out of the counts of all that ran it" {
  traces: List<Trace> = [
    Trace { name: "first", steps: [update("a"), update("b"), update("c")] },
    Trace { name: "second", steps: [update("c"), update("checked"), update("a"), update("d")] },
    Trace { name: "apart", steps: [update("e")] },
  ]

  var tally = Tally { unchecked: Set.of(["a", "b", "c", "d", "e"]) }
  for trace in traces {
    tally.add(traces, dependencies.find(trace.steps).inputs, List.filled(trace.steps.size, true))
  }

  expect [tally.gain(0, 2), tally.gain(1, 3), tally.gain(2, 0)] == [3, 3, 1]
  expect tally.find_uncovered_behind(traces, 1, 3) == ["a", "c", "d"]

  tally.mark_covered(traces, ["a", "c", "d"])
  expect [tally.gain(0, 2), tally.gain(1, 3), tally.gain(2, 0)] == [1, 0, 1]
  expect tally.find_uncovered_behind(traces, 0, 2) == ["b"]
}
