// Matches the names of locations and statements against the patterns in the settings.

import ./meaning { fits, fits_any }

pub fn matches_any(patterns: [Text], name: Text) -> Bool {
  claim result == fits_any(patterns, name)

  patterns.any(pattern => matches(pattern, name))
}

// Each part between two stars is matched as early as it can be, which leaves the most room for the
// rest. So nothing is tried twice, and the time is linear.
fn matches(pattern: [u8], name: [u8]) -> Bool {
  claim result == fits(pattern, name, 0, 0)

  var star = pattern.find('*') else return pattern == name
  if not name.starts_with(pattern[..star]) { return false }
  var matched = star
  while pattern[star + 1..].find('*') is some(length) {
    decreases pattern.size - star

    skipped = name[matched..].find_bytes(pattern[star + 1..star + 1 + length]) else return false
    matched += skipped + length
    star += 1 + length
  }

  name[matched..].ends_with(pattern[star + 1..])
}
