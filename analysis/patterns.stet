// Matches the names of locations and statements against the patterns in the settings.

part proofs/patterns

import ./meaning {
  escaped, fits, fits_a_write, fits_any, fits_one_of, is_escape, is_in_given_order,
}
import ./trace { Trace }

// Patterns are read once, since each may be tried on millions of names.
pub type Patterns { pub readonly texts: List<Text>, parsed: List<Pattern> }
  claim @parsed.size == @texts.size and every at, pattern in @parsed { pattern.text == @texts[at] }

pub fn Patterns.new(texts: [Text]) -> Patterns {
  claim result.texts == texts

  Patterns { texts, parsed: texts.map(text => Pattern(text)) }
}

pub fn Patterns.matches(self, name: Text) -> Bool {
  claim result == fits_any(@texts, name)

  @parsed.any(pattern => pattern.matches(name))
}

// Any name can be hidden or excused without another.
pub proof fn every_name_has_its_own_pattern(name: [u8], other: [u8]) {
  claim fits(escaped(name, 0), other, 0, 0) == (other == name)

  escaped_rest_fits(escaped(name, 0), name, other, 0, 0)
}

// Lists the patterns that match no location that any step writes.
pub fn unused_by_writes(patterns: [Text], traces: [Trace]) -> List<Text> {
  claim is_in_given_order(result, patterns) and every pattern: Text {
    result.has(pattern) == (patterns.has(pattern) and not fits_a_write(pattern, traces))
  }

  without_repeats(patterns).filter(pattern => not matches_a_write(pattern, traces))
}

// Lists the patterns that match none of these names.
pub fn unused_by_names(patterns: [Text], names: [Text]) -> List<Text> {
  claim is_in_given_order(result, patterns) and every pattern: Text {
    result.has(pattern) == (patterns.has(pattern) and not fits_one_of(pattern, names))
  }

  without_repeats(patterns).filter(pattern => not matches_one_of(pattern, names))
}

fn without_repeats(patterns: [Text]) -> List<Text> {
  claim is_in_given_order(result, patterns)
  claim every pattern: Text { result.has(pattern) == patterns.has(pattern) }

  Set.of(patterns).keys()
}

fn matches_a_write(text: Text, traces: [Trace]) -> Bool {
  claim result == fits_a_write(text, traces)

  pattern = Pattern(text)
  traces.any(trace => trace.steps.any(step => step.writes.any(name => pattern.matches(name))))
}

fn matches_one_of(text: Text, names: [Text]) -> Bool {
  claim result == fits_one_of(text, names)

  pattern = Pattern(text)
  names.any(name => pattern.matches(name))
}

// A pattern, cut at each bare star.
type Pattern { text: ProofOnly<Text>, parts: List<Part> }
  claim are_parts_of(@parts, @text) and @parts[@parts.size - 1].end == @text.size

// The bytes that a part stands for, and the position in the pattern where it ends.
data Part { bytes: List<u8>, end: Size }

fn Pattern.new(text: Text) -> Pattern {
  claim result.text == text

  var parts: List<Part> = [read_part(text, 0)]
  while parts[parts.size - 1].end < text.size {
    decreases text.size - parts[parts.size - 1].end

    parts.push(read_part(text, parts[parts.size - 1].end + 1))
  }

  Pattern { text: proof_only(text), parts }
}

// Reads up to the next bare star, or else to the end.
fn read_part(pattern: [u8], from: Size) -> Part {
  proved require from <= pattern.size
  claim result.starts_at(pattern, from)

  // This follows, but it's short enough for a caller's build to see that the loop above ends.
  claim from <= result.end <= pattern.size

  var bytes = List<u8>(), at = from
  while at < pattern.size and pattern[at] != '*' {
    invariant bytes + literal_at(pattern, at) == literal_at(pattern, from)
    invariant next_star(pattern, at) == next_star(pattern, from)
    decreases pattern.size - at

    if pattern[at] == '\\' and pattern.get(at + 1) is some('*' | '\\') { at += 1 }
    bytes.push(pattern[at])
    at += 1
  }

  Part { bytes, end: at }
}

// Each part between two stars is matched as early as it can be, which leaves the most room for the
// rest. So nothing is tried twice, and the time is linear.
fn Pattern.matches(self, name: [u8]) -> Bool {
  claim result == fits(@text, name, 0, 0)

  proof literal_fits(@text, name, 0, 0)
  last = @parts.size - 1
  if last == 0 { return name == @parts[0].bytes }
  if not name.starts_with(@parts[0].bytes) { return false }
  var matched = @parts[0].bytes.size
  for at in 1..last {
    invariant fits(@text, name, 0, 0) == fits(@text, name, @parts[at - 1].end, matched)

    proof part_fits(@text, name, @parts[at - 1].end, @parts[at], matched)
    skipped = name[matched..].find_bytes(@parts[at].bytes) else return false
    matched += skipped + @parts[at].bytes.size
  }

  proof part_fits(@text, name, @parts[last - 1].end, @parts[last], matched)
  prove if name[matched..].ends_with(@parts[last].bytes) {
    appears_at(name, @parts[last].bytes, name.size - @parts[last].bytes.size)
      and fits(@text, name, @parts[last].end, name.size)
  }

  name[matched..].ends_with(@parts[last].bytes)
}
