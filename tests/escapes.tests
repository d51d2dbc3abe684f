// Patterns that say a plain star or a backslash.

import json
import unchecked { Settings, Step }
import ./helpers { advice, report_on, run }
import ./model

test "a name with a star can be excused or hidden without others" {
  steps: List<Step> = [run("y = a * b", writes: "*p"), run("y = a - fee - b", writes: "result.tip")]
  expect report_on(steps, Settings { excused: [`y = a \* b`] }).excused == ["y = a * b"]
  expect report_on(steps, Settings { excused: ["y = a * b"] }).excused
    == ["y = a * b", "y = a - fee - b"]

  settings = Settings { hidden: [`\*p`] }
  expect report_on(steps, settings).reason("y = a * b")?.kind == :hidden("*p")
  expect advice(steps, settings) == ["result.tip: y = a - fee - b"]
}

const paths: List<Text> = [`src\log.py:1`, `src\*`, `src*`, `src\`]

fn excused_by(pattern: Text) -> List<Text> {
  report_on(paths.map(path => run(path)), Settings { excused: [pattern] }).excused
}

test "a backslash escapes only a star or a backslash, reading from the left" {
  expect excused_by(`src\\*`) == [paths[0], paths[1], paths[3]]
  expect excused_by(`src\*`) == [paths[2]]
  expect excused_by(`src\\\*`) == [paths[1]]
  expect excused_by(`src\log*`) == [paths[0]]
  expect excused_by(`src\`) == [paths[3]]
}

test "an unused pattern is listed as it was given" {
  report = report_on(paths.map(path => run(path)), Settings { excused: [`lib\*`] })
  expect report.excused == [] and report.unused_excused == [`lib\*`]
  expect report.summary().ends_with("\n\nUnused patterns:\n  " + `excused: lib\*`)

  // These match the same names, but they're different patterns.
  hidden: List<Text> = [`a\\b`, `a\b`]
  expect report_on([], Settings { hidden }).unused_hidden == hidden
}

test "README's pattern for a folder matches all that's under it, in JSON too" {
  settings = json.decode<Settings>(`{"excused": ["src\\\\vendor\\\\*"]}`)
  expect settings == Settings { excused: [`src\\vendor\\*`] }

  names: List<Text> = [
    `src\vendor\a.py:1`,
    `src\vendor\b\c.py:2`,
    `src\vendors.py:3`,
    `src\vendor*`,
  ]
  expect report_on(names.map(name => run(name)), settings).excused == names[..2]
}

// Lists every word of up to `size` of these letters.
fn all_words(letters: [Text], size: Size) -> List<Text> {
  if size == 0 { return [""] }
  [Text("")] + all_words(letters, size - 1).flat_map(word => letters.map(letter => word + letter))
}

// Gives the names that a pattern excuses, once it's seen that it hides the same ones.
fn matched_by(pattern: Text, names: [Text]) -> List<Text> {
  steps = names.map(name => Step { statement: name, writes: [name] })
  excused = report_on(steps, Settings { excused: [pattern] }).excused
  hiding = report_on(steps, Settings { hidden: [pattern] })
  expect names.filter(name => hiding.reason(name)?.kind == :hidden(name)) == excused
  excused
}

test "every name has a pattern that matches it and no other" {
  names = all_words(["*", `\`, "é"], 4)
  for name in names {
    expect matched_by(name.replace(`\`, `\\`).replace("*", `\*`), names) == [name]
  }
}

test "every short pattern matches what it does in the model" {
  names = all_words(["*", `\`, "é"], 3)
  for pattern in all_words(["*", `\`, "é"], 5) {
    expect matched_by(pattern, names) == names.filter(name => model.matches_any([pattern], name))
  }
}
