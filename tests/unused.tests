import unchecked { Settings, analyze }
import ./helpers { assertion, report_on, run, set_up }

test "patterns may share a name, and an excuse for a checked statement is unused" {
  settings = Settings { hidden: ["x", "*", "z"], excused: ["log*", "log*"] }
  report = report_on([run("a", writes: "x"), run("log1", "x", "y"), assertion("y")], settings)
  expect report.unused_hidden == ["z"] and report.unused_excused == ["log*"]
}

test "any step's write uses a hidden pattern, and only an excused statement uses an excuse" {
  names: List<Text> = ["written", "set up", "read", "log", "l*", "read"]
  report = report_on([set_up("set up", "read", "written"), run("log")], Settings {
    hidden: names,
    excused: names,
  })

  expect report.unused_hidden == ["set up", "read", "log", "l*"]
  expect report.unused_excused == ["written", "set up", "read"]
}
