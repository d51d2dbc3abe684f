fn matches(pattern: Text, name: Text) -> Bool { Patterns([pattern]).matches(name) }

test "a pattern matches a whole name, and a star stands for any characters or none" {
  expect matches("a*b*b", each("abb", "a.b.b.b"))
  expect not matches("a*b*b", each("ab", "abbc", "Abb"))
}

test "every other character stands for itself" {
  expect matches("x[?].y", "x[?].y")
  expect not matches("x[?].y", each("x?.y", "x[0].y", "x[?]_y", "x[?].yz"))
  expect matches(`a\b\`, `a\b\`) and not matches(`a\b\`, each(`ab\`, `a\b`))
}

test "an escaped star or backslash stands for one, in any part of a pattern" {
  expect matches(`a\*`, "a*") and not matches(`a\*`, `a\b`)
  expect matches(`\**\\*\*`, `*a\b*`)
  expect not matches(`\**\\*\*`, each(`a\b*`, "*ab*", `*a\b`))
}

test "the empty pattern matches only the empty name" {
  expect matches("", "") and not matches("", "a")
}

test "a star takes whole characters, and line breaks too" {
  expect matches("é*", "é") and matches("é*", "é\n")
  expect not matches("é*", "è") and not matches("*©", "é")
}

test "many stars take no time" {
  expect not matches("*a".repeat(30) + "*b", "a".repeat(10_000))
}
