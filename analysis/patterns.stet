// Matches the names of locations and statements against the patterns in the settings.

import ./meaning { fits, fits_a_write, fits_any, fits_one_of, is_in_given_order }
import ./trace { Trace }

pub fn matches_any(patterns: [Text], name: Text) -> Bool {
  claim result == fits_any(patterns, name)

  patterns.any(pattern => matches(pattern, name))
}

// Lists the patterns that match no location that any step writes.
pub fn unused_by_writes(patterns: [Text], traces: [Trace]) -> List<Text> {
  claim is_in_given_order(result, patterns) and every pattern: Text {
    result.has(pattern) == (patterns.has(pattern) and not fits_a_write(pattern, traces))
  }

  Set.of(patterns).keys().filter(pattern => {
    not traces.any(trace => trace.steps.any(step => matches_one_of(pattern, step.writes)))
  })
}

// Lists the patterns that match none of these names.
pub fn unused_by_names(patterns: [Text], names: [Text]) -> List<Text> {
  claim is_in_given_order(result, patterns) and every pattern: Text {
    result.has(pattern) == (patterns.has(pattern) and not fits_one_of(pattern, names))
  }

  Set.of(patterns).keys().filter(pattern => not matches_one_of(pattern, names))
}

fn matches_one_of(pattern: Text, names: [Text]) -> Bool {
  claim result == fits_one_of(pattern, names)

  names.any(name => matches(pattern, name))
}

// Each part between two stars is matched as early as it can be, which leaves the most room for the
// rest. So nothing is tried twice, and the time is linear.
fn matches(pattern: [u8], name: [u8]) -> Bool {
  claim result == fits(pattern, name, 0, 0)

  proof literal_fits(pattern, name, 0, pattern.find('*') else pattern.size, 0)
  var star = pattern.find('*') else return pattern == name
  if not name.starts_with(pattern[..star]) { return false }
  var matched = star
  while pattern[star + 1..].find('*') is some(length) {
    invariant fits(pattern, name, 0, 0) == fits(pattern, name, star, matched)
    decreases pattern.size - star

    proof part_fits(pattern, name, star, star + 1 + length, matched)
    skipped = name[matched..].find_bytes(pattern[star + 1..star + 1 + length]) else return false
    matched += skipped + length
    star += 1 + length
  }

  proof part_fits(pattern, name, star, pattern.size, matched)
  name[matched..].ends_with(pattern[star + 1..])
}

proof fn literal_fits(pattern: [u8], name: [u8], from: Int, end: Int, at: Int) {
  require 0 <= from <= end <= pattern.size and 0 <= at <= name.size
  require every each in from..end { pattern[each] != '*' }
  claim fits(pattern, name, from, at)
    == (appears_at(name, pattern[from..end], at) and fits(pattern, name, end, at + end - from))
  decreases end - from

  if from < end and at < name.size { literal_fits(pattern, name, from + 1, end, at + 1) }
}

// A star and the part after it fit if that part is somewhere ahead, and the rest fits from there.
proof fn part_fits(pattern: [u8], name: [u8], star: Int, end: Int, at: Int) {
  require 0 <= star < end <= pattern.size and 0 <= at <= name.size
  require pattern[star] == '*' and every each in star + 1..end { pattern[each] != '*' }

  spec literal = pattern[star + 1..end]
  claim fits(pattern, name, star, at) == any next in at..name.size + 1 {
    appears_at(name, literal, next) and fits(pattern, name, end, next + literal.size)
  }
}
