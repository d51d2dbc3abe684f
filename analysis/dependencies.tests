fn sources(steps: [Step]) -> List<List<Size>> { find(steps).inputs.map(inputs => inputs.sources) }

test "a read depends on the latest earlier write, and on no other" {
  steps = [
    Step { statement: "overwritten", writes: ["x"] },
    Step { statement: "latest", writes: ["x"] },
    Step { statement: "elsewhere", writes: ["y"] },
    Step { statement: "reader", reads: ["x"] },
    Step { statement: "too late", writes: ["x"] },
  ]

  expect sources(steps) == [[], [], [], [1], []]
  expect find(steps).last_writers == Map.of_pairs([("x", 4), ("y", 2)])
}

test "a step reads before it writes" {
  increment = Step { statement: "x += 1", reads: ["x"], writes: ["x"] }
  expect sources([increment, increment, increment]) == [[], [0], [1]]
}

test "a step depends on the branch that governed it" {
  expect sources([Step { statement: "if" }, Step { statement: "then", branch: 0 }]) == [[], [0]]
}

test "a read that no write comes before is from outside" {
  steps = [
    Step { statement: "first", reads: ["x"], writes: ["x"] },
    Step { statement: "second", reads: ["x", "x"] },
    Step { statement: "third", reads: ["x", "X"] },
  ]

  expect find(steps).inputs.map(inputs => inputs.is_from_outside) == [true, false, true]
}
