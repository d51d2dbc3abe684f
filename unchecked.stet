// Traces backward from a test's assertions, to show which statements ran but had no bearing on
// anything that it checked.

pub module

import ./analysis/coverage { Coverage }
import ./analysis/dependencies
import ./analysis/influence
import ./analysis/meaning { branches_point_back, is_checked, is_executed }
import ./analysis/trace as recording

pub type Step = recording.Step
pub type Trace = recording.Trace
pub type BadBranch = recording.BadBranch

pub type Report {
  // Each statement of the program that ran is in one of these, in the order that they first ran.
  pub readonly checked: List<Text>,
  pub readonly unchecked: List<Text>,
}

// Analyzes one test, or a whole suite. A statement is checked if any of the tests checks it.
pub fn analyze(traces: [Trace]) -> Report fails BadBranch {
  claim succeeds == every trace in traces { branches_point_back(trace.steps) }
  claim if succeeds {
    every statement: Text {
      result.checked.has(statement) == is_checked(traces, statement)
    }
  }

  // No statement is made up or lost, and none is in both lists.
  claim if succeeds {
    every statement: Text {
      if is_executed(traces, statement) {
        result.checked.has(statement) != result.unchecked.has(statement)
      } else {
        not result.checked.has(statement) and not result.unchecked.has(statement)
      }
    }
  }

  recording.check_branches(traces)
  var coverage = Coverage {}
  for index, trace in traces {
    invariant every statement: Text {
      coverage.executed.has(statement) == is_executed(traces[..index], statement)
        and coverage.checked.has(statement) == is_checked(traces[..index], statement)
    }

    found = dependencies.find(trace.steps)
    coverage.add(trace.steps, influence.mark(trace.steps, found.inputs))
  }

  executed = coverage.executed.keys()
  Report {
    checked: executed.filter(statement => coverage.checked.has(statement)),
    unchecked: executed.filter(statement => not coverage.checked.has(statement)),
  }
}
