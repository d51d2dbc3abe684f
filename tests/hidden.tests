import random
import unchecked { Settings, Step, analyze }
import ./helpers { advice, run }
import ./model

test "a hidden value carries influence, and the value that fed it is suggested instead" {
  steps: List<Step> = [
    run("a", writes: "tmp.x"),
    run("b", "tmp.x", "out"),
    run("c", "out", "tmp.y"),
  ]
  expect advice(steps) == ["tmp.y: a b c"]
  expect advice(steps, Settings { hidden: ["tmp.*"] }) == ["out: a b"]
}

test "a step's first location that isn't hidden is suggested" {
  steps: List<Step> = [run("a", writes: "_p q r")]
  expect advice(steps, Settings { hidden: ["_*"] }) == ["q: a"]
  expect advice(steps, Settings { hidden: ["*"] }) == []
}

// The last two letters end in the same byte.
fn random_word(edit rng: random.Rng) -> Text {
  letters = ["*", "*", "*", "a", "a", "a", "é", "©"]
  List.filled_by(rng.below(7), _ => Text(letters[rng.below(letters.size)])).join("")
}

test "a pattern hides the locations that it does in the model" (seed: u64) {
  var rng = random.new(seed)
  for _ in 0..50 {
    hidden: List<Text> = [random_word(edit rng)]
    location = random_word(edit rng)
    expect advice([Step { statement: "a", writes: [location] }], Settings { hidden }).is_empty()
      == model.matches_any(hidden, location)
  }
}
