// Each of these statements adds to x, and the last step leaves x alone.
fn history(size: Size) -> List<Step> {
  steps = List.filled_by(size, at => Step { statement: "s{at}", reads: ["x"], writes: ["x"] })
  steps + [Step { statement: "s0", writes: ["y"] }]
}

fn gains_of(steps: [Step], unchecked: [Text]) -> Gains {
  inputs = dependencies.find(steps).inputs
  Gains.new(steps, inputs, List.filled(steps.size, true), Set.of(unchecked))
}

test "a step counts the unchecked statements behind it" {
  expect gains_of(history(4), ["s0", "s2", "s3", "elsewhere"]).counts == [1, 1, 2, 3, 1]
}

test "statements are counted and removed on either side of a batch's edge" {
  size: Size = each(63, 64, 65, 129)
  steps = history(size)
  all = List.filled_by(size, at => "s{at}")
  var gains = gains_of(steps, all)
  expect gains.counts == List.filled_by(size, at => at + 1) + [1]

  gains.adjust(steps, all[1..], -1)
  expect gains.counts == List.filled(size + 1, 1)
}

test "a search stops where nothing remains" {
  steps = history(4)
  unchecked: List<Text> = ["s2"]
  var gains = gains_of(steps, unchecked)
  expect gains.search(steps, 3, proof_only(unchecked)).keys() == ["s3", "s2"]
}
