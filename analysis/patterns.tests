test "a pattern matches a whole name, and a star stands for any characters or none" {
  expect matches("a*b*b", each("abb", "a.b.b.b"))
  expect not matches("a*b*b", each("ab", "abbc", "Abb"))
}

test "every other character stands for itself" {
  expect matches("x[?].y", "x[?].y")
  expect not matches("x[?].y", each("x?.y", "x[0].y", "x[?]_y", "x[?].yz"))
  expect matches(`a\*`, `a\b`) and not matches(`a\*`, "a*")
}

test "the empty pattern matches only the empty name" {
  expect matches("", "") and not matches("", "a")
}

test "a star takes whole characters, and line breaks too" {
  expect matches("é*", "é") and matches("é*", "é\n")
  expect not matches("é*", "è") and not matches("*©", "é")
}

test "many stars take no time" {
  expect not matches("*a".repeat(30) + "*b", "a".repeat(10_000))
}
