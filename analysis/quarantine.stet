// Finds the statements that matter in a quarantined test, so that none is taken for dead.

import ./dependencies
import ./influence
import ./last_reached
import ./meaning {
  branches_point_back, is_first_quarantine, is_run_of, matters_in, matters_in_quarantine,
  reaches_anything,
}
import ./patterns { Patterns }
import ./trace { Step, Trace }

// Whether this has each statement that matters in a quarantined test, among the first `count`
// traces, with the earliest such test.
pub spec fn are_first_quarantines(
  quarantines: Map<Text, Size>,
  traces: [Trace],
  count: Int,
) -> Bool {
  every statement: Text {
    if quarantines.get(statement) is some(index) {
      is_first_quarantine(traces, statement, index)
    } else {
      every index, trace in traces {
        index >= count or not matters_in_quarantine(trace, statement)
      }
    }
  }
}

// Gives each statement the earliest quarantined test in which it's an assertion, or has a bearing
// on an assertion or on any leftover value.
pub fn find_first_quarantines(traces: [Trace]) -> Map<Text, Size> {
  proved require every trace in traces { branches_point_back(trace.steps) }
  claim are_first_quarantines(result, traces, traces.size)

  var quarantines = Map<Text, Size>()
  for index, trace in traces {
    if trace.is_quarantined { add_what_matters(edit quarantines, trace.steps, index) }
  }

  quarantines
}

fn add_what_matters(edit quarantines: Map<Text, Size>, steps: [Step], index: Size) {
  proved require branches_point_back(steps)
  claim every statement: Text {
    quarantines.get(statement)
      == if not (old quarantines).has(statement) and matters_in(steps, statement) {
        some(index)
      } else {
        (old quarantines).get(statement)
      }
  }

  found = dependencies.find(steps)
  routes = influence.find_routes(steps, found.inputs)
  values = last_reached.find(steps, found, hidden: Patterns([]))
  for at, step in steps {
    invariant every statement: Text {
      quarantines.get(statement)
        == if not (old quarantines).has(statement) and any done in 0..at {
          is_run_of(steps[done], statement) and reaches_anything(steps, done)
        } {
          some(index)
        } else {
          (old quarantines).get(statement)
        }
    }

    if step.is_test_code or (routes[at] is none and values[at] is none) { continue }
    if not quarantines.has(step.statement) { quarantines[step.statement] = index }
  }
}
