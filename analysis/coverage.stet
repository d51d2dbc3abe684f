// Gathers the statements that a suite's traces executed, and those that they checked.

import ./influence { are_marks_of }
import ./meaning { checks, executes, is_run_of }
import ./trace { Step }

// Both sets are in the order that their statements were found.
pub data Coverage { executed: Set<Text> = Set(), checked: Set<Text> = Set() }

pub fn Coverage.add(edit self, steps: [Step], marks: [Bool]) {
  proved require are_marks_of(marks, steps)
  claim every statement: Text {
    @executed.has(statement) == ((old @executed).has(statement) or executes(steps, statement))
  }

  claim every statement: Text {
    @checked.has(statement) == ((old @checked).has(statement) or checks(steps, statement))
  }

  for at, step in steps {
    invariant every statement: Text {
      @executed.has(statement)
        == ((old @executed).has(statement)
          or any done in 0..at { is_run_of(steps[done], statement) })
    }

    invariant every statement: Text {
      @checked.has(statement)
        == ((old @checked).has(statement)
          or any done in 0..at { is_run_of(steps[done], statement) and marks[done] })
    }

    if step.is_test_code { continue }
    @executed.add(step.statement)
    if marks[at] { @checked.add(step.statement) }
  }
}
