// Matches the names of locations and statements against the patterns in the settings.

import ./meaning { fits, fits_a_write, fits_any, fits_one_of, is_in_given_order }
import ./trace { Trace }

pub fn matches_any(patterns: [Text], name: Text) -> Bool {
  claim result == fits_any(patterns, name)

  patterns.any(pattern => matches(pattern, name))
}

// Lists the patterns that match no location that any step writes.
pub fn unused_by_writes(patterns: [Text], traces: [Trace]) -> List<Text> {
  claim is_in_given_order(result, patterns) and every pattern: Text {
    result.has(pattern) == (patterns.has(pattern) and not fits_a_write(pattern, traces))
  }

  Set.of(patterns).keys().filter(pattern => {
    not traces.any(trace => trace.steps.any(step => matches_one_of(pattern, step.writes)))
  })
}

// Lists the patterns that match none of these names.
pub fn unused_by_names(patterns: [Text], names: [Text]) -> List<Text> {
  claim is_in_given_order(result, patterns) and every pattern: Text {
    result.has(pattern) == (patterns.has(pattern) and not fits_one_of(pattern, names))
  }

  Set.of(patterns).keys().filter(pattern => not matches_one_of(pattern, names))
}

fn matches_one_of(pattern: Text, names: [Text]) -> Bool {
  claim result == fits_one_of(pattern, names)

  names.any(name => matches(pattern, name))
}

// Each part between two stars is matched as early as it can be, which leaves the most room for the
// rest. So nothing is tried twice, and the time is linear.
fn matches(pattern: [u8], name: [u8]) -> Bool {
  claim result == fits(pattern, name, 0, 0)

  var star = pattern.find('*') else return pattern == name
  if not name.starts_with(pattern[..star]) { return false }
  var matched = star
  while pattern[star + 1..].find('*') is some(length) {
    decreases pattern.size - star

    skipped = name[matched..].find_bytes(pattern[star + 1..star + 1 + length]) else return false
    matched += skipped + length
    star += 1 + length
  }

  name[matched..].ends_with(pattern[star + 1..])
}
