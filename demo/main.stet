// A program that uses the package. It reads a JSON list of traces, such as cart.json, and prints
// their summary, and then the chain of each statement that's named after the file. Settings are
// JSON too, as in settings.json.

import error
import io
import json
import unchecked { Report, Settings, Trace }
import unix { Stderr }

fn printable(name: Str) -> Text { error.printable(name, Int.max_value()) }

fn print_chain(report: Report, labels: [Text], statement: Str) {
  chain = report.chain(statement)
    else return Console.print("\nNo assertion checks {printable(statement)}")

  Console.print("\nChecked in {printable(labels[chain[0].trace])}:")
  for run in chain {
    Console.print("  step {run.step}: {printable(run.statement)}")
  }
}

fn main() -> u8 {
  args = Env.args()
  has_settings = args.first() == "--settings"
  first = if has_settings { 2 } else { 0 }
  file = args.get(first) else {
    Log.line("usage: demo [--settings FILE] TRACES.json [STATEMENT...]")
    return 2
  }

  // A misspelled field would silently lose a dependency or a pattern, so unknown ones are refused.
  settings = if has_settings {
    json.decode_strict<Settings>(io.read("{args[1]}"))
  } else {
    Settings {}
  }

  report = unchecked.analyze(json.decode_strict<List<Trace>>(io.read("{file}")), settings)
  words = args[first + 1..]
  statements = Set.of(report.checked + report.unchecked + report.excused)
  if words.first_where(word => not statements.has(word)) is some(word) {
    // Log.line would put quotes around some names, and cut a long one short.
    _ = Stderr.write("no statement of the program that ran is named {printable(word)}\n")
    return 2
  }

  Console.print(report.summary())
  labels = report.test_labels()
  for statement in words { print_chain(report, labels, statement) }
  0
}
