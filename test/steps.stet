// What the scripts in this folder build their traces from.

import unchecked { Step }

pub fn update(statement: Text, location: Str) -> Step {
  Step { statement, reads: [location], writes: [location] }
}
