import shlex
import unchecked { Step }
import server/scenarios { CommandResult, run_command, write_file }

const cart: [u8] = embed "cart.json"
const cart_settings: [u8] = embed "settings.json"

test "the cart's test runs every line, and checks fewer than half" with scenarios {
  scenarios.run(main, autostart: false, () => {
    write_file("cart.json", cart)
    stdout = """
      Checked 3 of the 7 statements that ran.

      Ran but never checked:
        cart:3 total -= 10
        cart:5 tax = total / 5
        cart:6 order.due = total + tax
        cart:7 orders_placed += 1

      Assertions that depend only on test constants:
        test:4 assert price == 120 (step 9 of "checkout works")

      Values to check next:
        order.due at the end of "checkout works" would cover 3 more
        orders_placed at the end of "checkout works" would cover 1 more

      Checked in "checkout works":
        step 1: cart:1 total = price
        step 2: cart:2 if total > 100
        step 4: cart:4 free_shipping = true
        step 8: test:3 assert free_shipping

      No assertion checks cart:5 tax = total / 5

      """

    expect run_command("cart.json 'cart:1 total = price' 'cart:5 tax = total / 5'")
      == CommandResult { stdout }
  })
}

test "a chain's names are escaped, as the summary's are" with scenarios {
  scenarios.run(main, autostart: false, () => {
    first = `{"statement": "a", "writes": ["x"]}`
    second = `{"statement": "b\nc", "reads": ["x"], "is_assertion": true}`
    third = `{"statement": "d\te"}`
    write_file("odd.json", `[{"name": "t\r", "steps": [` + "{first}, {second}, {third}]}]")
    expect run_command("odd.json a 'd\te'").stdout.lines()[5..] == [
      `Checked in "t\u{d}":`,
      "  step 0: a",
      `  step 1: b\u{a}c`,
      "",
      `No assertion checks d\u{9}e`,
    ]
  })
}

test "a misspelled field or a bad branch is refused" with scenarios {
  scenarios.run(main, autostart: false, () => {
    for (field, complaint) in [
      (`"read": ["x"]`, "read"),
      (`"branch": 0`, "isn't an earlier step"),
    ] {
      write_file("bad.json", `[{"name": "t", "steps": [{"statement": "a", ` + field + "}]}]")
      result = run_command("bad.json")
      expect result.exit_code == 1 and result.stdout == "" and result.stderr.contains(complaint)
    }
  })
}

test "settings come before the other arguments" with scenarios {
  scenarios.run(main, autostart: false, () => {
    write_file("cart.json", cart)
    write_file("settings.json", cart_settings)
    stdout = """
      Checked 3 of the 7 statements that ran, and excused 1.

      Ran but never checked:
        cart:3 total -= 10
        cart:6 order.due = total + tax
        cart:7 orders_placed += 1 (reaches only hidden values, such as orders_placed in "checkout works")

      Assertions that depend only on test constants:
        test:4 assert price == 120 (step 9 of "checkout works")

      Values to check next:
        order.due at the end of "checkout works" would cover 2 more

      No assertion checks cart:5 tax = total / 5

      """

    expect run_command("--settings settings.json cart.json 'cart:5 tax = total / 5'")
      == CommandResult { stdout }

    write_file("empty.json", `{}`)
    expect run_command("--settings empty.json cart.json") == run_command("cart.json")
  })
}

test "misspelled or missing settings are refused" with scenarios {
  scenarios.run(main, autostart: false, () => {
    write_file("cart.json", cart)
    write_file("bad.json", `{"hiden": ["x"]}`)
    for (args, exit_code, complaint) in [
      ("--settings bad.json cart.json", 1, "hiden"),
      ("--settings missing.json cart.json", 1, "missing.json"),
      ("--settings bad.json", 2, "usage"),
      ("--settings", 2, "usage"),
    ] {
      result = run_command(args)
      expect result.exit_code == exit_code
        and result.stdout == ""
        and result.stderr.contains(complaint)
    }
  })
}

test "a trace's quarantine mark is true or false" with scenarios {
  scenarios.run(main, autostart: false, () => {
    steps = `"steps": [{"statement": "guard", "reads": ["n"], "is_assertion": true}]`
    for (mark, count) in [("true", 0), ("false", 1)] {
      write_file("t.json", `[{"name": "t", "is_quarantined": ` + mark + ", " + steps + "}]")
      result = run_command("t.json")
      expect result.exit_code == 0
        and result.stdout.lines()[0] == "Checked {count} of the 1 statement that ran."
    }

    write_file("t.json", `[{"name": "t", "is_quarantined": "yes", ` + steps + "}]")
    result = run_command("t.json")
    expect result.exit_code == 1
      and result.stdout == ""
      and result.stderr.contains("is_quarantined")
  })
}

const small_suite = `[{"name": "t", "steps": [`
  + `{"statement": "a", "writes": ["x"]}, {"statement": "b"},`
  + `{"statement": "check", "reads": ["x"], "is_assertion": true, "is_test_code": true}]}]`

fn refusal(word: Str) -> CommandResult {
  CommandResult { exit_code: 2, stderr: "no statement of the program that ran is named {word}\n" }
}

test "a checked, unchecked or excused statement gets an answer" with scenarios {
  scenarios.run(main, autostart: false, () => {
    write_file("t.json", small_suite)
    write_file("s.json", `{"excused": ["b"]}`)
    answers = """

      Checked in "t":
        step 0: a
        step 2: check

      No assertion checks b

      """

    for files in ["t.json", "--settings s.json t.json"] {
      expect run_command("{files} a b")
        == CommandResult { stdout: run_command(files).stdout + answers }
    }
  })
}

test "the first word that isn't a statement of the program is refused" with scenarios {
  scenarios.run(main, autostart: false, () => {
    write_file("t.json", small_suite)
    write_file("s.json", `{"excused": ["b"]}`)
    expect run_command("t.json a A B") == refusal("A")
    expect run_command("t.json check") == refusal("check")
    expect run_command("t.json --settings s.json") == refusal("--settings")
  })
}

type Role = checked | unchecked | excused | test_code | location | test_name | absent

// Each of these is given with the way that it's shown.
const odd_words: List<(Text, Text)> = [
  ("w", "w"),
  ("", ""),
  ("--settings", "--settings"),
  (`y = "é" * a\b `, `y = "é" * a\b `),
  ("a\n\u{1b}", `a\u{a}\u{1b}`),
  ("w".repeat(2000), "w".repeat(2000)),
]

fn trace_with(word: Text, role: Role) -> Trace {
  step = Step {
    statement: if role is :location | :test_name | :absent { "other" } else { word },
    writes: [if role == :location { word } else { "x" }],
    is_assertion: role is :checked | :test_code,
    is_test_code: role == :test_code,
  }

  Trace {
    name: if role == :test_name { word } else { "t" },
    steps: [Step { statement: "a" }, step],
  }
}

test "any word is answered if a statement of the program has that name, and else refused"
    with scenarios {
  scenarios.run(main, autostart: false, () => {
    for (word, shown) in odd_words {
      for role in Role.all {
        write_file("t.json", json.encode([trace_with(word, role)]))
        write_file("s.json", if role == :excused { `{"excused": ["*"]}` } else { `{}` })
        result = run_command("--settings s.json t.json a {shlex.quote(word)} a")
        answer = match role {
          :checked => "\n  step 1: {shown}\n"
          :unchecked | :excused => "\nNo assertion checks {shown}\n"
          :test_code | :location | :test_name | :absent => {
            expect result == refusal(shown)
            continue
          }
        }

        expect result.exit_code == 0 and result.stderr == "" and result.stdout.contains(answer)
      }
    }
  })
}

test "a chain's heading has its test's position, if another test has the same name" with scenarios {
  scenarios.run(main, autostart: false, () => {
    write_file("t.json", json.encode([
      Trace { name: "t", steps: [], is_quarantined: true },
      Trace { name: "u", steps: [Step { statement: "b", is_assertion: true }] },
      Trace { name: "t", steps: [Step { statement: "e", is_assertion: true }] },
    ]))

    expect run_command("t.json e b").stdout.lines().filter(line => line.starts_with("Checked in"))
      == [`Checked in "t" #2:`, `Checked in "u":`]
  })
}
