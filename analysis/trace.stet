// What the user records of a test's run.

import json { Json }
import ./meaning { branches_point_back, is_first_bad_branch }

// One run of one statement. Statements and locations are names of the user's choice, which are the
// same only if they're spelled the same.
pub data Step {
  statement: Text,

  // A step does all of its reads before any of its writes.
  reads: List<Text> = [],
  writes: List<Text> = [],

  // The position in this trace, from 0, of the earlier step that decided that this one would run.
  branch: Int? = none,
  is_assertion: Bool = false,

  // Whether the statement belongs to the test, and not to the program that it tests.
  is_test_code: Bool = false,
}

// The steps of one test, in the order that they ran.
pub data Trace {
  name: Text,
  steps: List<Step>,

  // Whether the test's failures are ignored. Its statements still ran, but it checks none of them.
  is_quarantined: Bool = false,
}

pub Step is Json
pub Trace is Json

// A step's branch isn't an earlier step of its trace. Both positions count from 0.
pub data BadBranch { trace: Size, step: Size, branch: Int }

pub BadBranch is Shown {
  fn text(self) -> Text {
    "step {@step} of trace {@trace} has the branch {@branch}, which isn't an earlier step"
  }
}

// Guessing at such a branch, or ignoring it, could report a checked statement as unchecked.
pub fn check_branches(traces: [Trace]) fails BadBranch {
  claim succeeds == every trace in traces { branches_point_back(trace.steps) }
  claim if fails BadBranch(bad) { is_first_bad_branch(bad, traces) }

  for index, trace in traces {
    for at, step in trace.steps {
      if step.branch is some(branch) and not 0 <= branch < at {
        fail BadBranch { trace: index, step: at, branch }
      }
    }
  }
}

// Names one step of a suite: the position of its trace, its own position there, and its statement.
pub data Run { trace: Size, step: Size, statement: Text }
