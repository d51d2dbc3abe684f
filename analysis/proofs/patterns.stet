// Why matching a pattern's parts in turn is the same as matching its text, and why an escaped name
// matches only itself.

part of patterns

// The position of the first bare star from byte `from` on, or else the pattern's end.
spec fn next_star(pattern: [u8], from: Int) -> Int {
  claim if 0 <= from <= pattern.size {
    from <= result <= pattern.size and (result == pattern.size or pattern[result] == '*')
  }

  decreases pattern.size - from

  if not 0 <= from < pattern.size or pattern[from] == '*' { return from }
  next_star(pattern, if is_escape(pattern, from) { from + 2 } else { from + 1 })
}

// The bytes that a pattern stands for, from byte `from` to its next bare star.
spec fn literal_at(pattern: [u8], from: Int) -> [u8] {
  decreases pattern.size - from

  if not 0 <= from < pattern.size or pattern[from] == '*' { return [] }
  plain = if is_escape(pattern, from) { from + 1 } else { from }
  [pattern[plain]] + literal_at(pattern, plain + 1)
}

spec fn Part.starts_at(self, pattern: [u8], from: Int) -> Bool {
  0 <= from <= @end <= pattern.size
    and @bytes == literal_at(pattern, from)
    and @end == next_star(pattern, from)
}

// Whether these are a pattern's first parts.
spec fn are_parts_of(parts: [Part], pattern: [u8]) -> Bool {
  parts.size > 0 and every at, each in parts {
    each.starts_at(pattern, if at == 0 { 0 } else { parts[at - 1].end + 1 })
  }
}

proof fn literal_fits(pattern: [u8], name: [u8], from: Int, at: Int) {
  require 0 <= from <= pattern.size and 0 <= at <= name.size

  spec literal = literal_at(pattern, from)
  claim fits(pattern, name, from, at)
    == (appears_at(name, literal, at)
      and fits(pattern, name, next_star(pattern, from), at + literal.size))

  decreases pattern.size - from

  if from < pattern.size and pattern[from] != '*' and at < name.size {
    literal_fits(pattern, name, if is_escape(pattern, from) { from + 2 } else { from + 1 }, at + 1)
  }
}

// A star and the part after it fit if that part is somewhere ahead, and the rest fits from there.
proof fn part_fits(pattern: [u8], name: [u8], star: Int, after: Part, at: Int) {
  require 0 <= star < pattern.size and 0 <= at <= name.size
  require pattern[star] == '*' and after.starts_at(pattern, star + 1)
  claim fits(pattern, name, star, at) == any next in at..name.size + 1 {
    appears_at(name, after.bytes, next) and fits(pattern, name, after.end, next + after.bytes.size)
  }

  prove every next in at..name.size + 1 {
    fits(pattern, name, star + 1, next)
      == (appears_at(name, after.bytes, next)
        and fits(pattern, name, after.end, next + after.bytes.size))
  } by {
    literal_fits(pattern, name, star + 1, next)
  }
}

proof fn escaped_rest_fits(pattern: [u8], name: [u8], other: [u8], from: Int, at: Int) {
  require 0 <= from <= pattern.size and 0 <= at <= name.size and at <= other.size
  require pattern[from..] == escaped(name, at)
  claim fits(pattern, other, from, at) == (other[at..] == name[at..])
  decreases name.size - at

  if at < name.size and at < other.size {
    escaped_rest_fits(
      pattern,
      name,
      other,
      from + if name[at] is '*' | '\\' { 2 } else { 1 },
      at + 1,
    )
  }
}
