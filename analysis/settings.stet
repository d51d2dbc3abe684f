// What the user may tell an analysis, besides the traces.

import json { Json }

// A pattern matches a whole name. Reading from the left, `\*` stands for one star, `\\` for one
// backslash, and a bare `*` for any characters or none. Every other character stands for itself.
pub data Settings {
  // Patterns for the locations that a test can't reach. They carry influence, but aren't suggested.
  hidden: List<Text> = [],

  // Patterns for the statements that need no check. They carry influence, but aren't listed as
  // unchecked, and no suggestion counts them.
  excused: List<Text> = [],
}

pub Settings is Json
