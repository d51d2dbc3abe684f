// Finds the statements that a quarantined test guards, or could, so that none is taken for dead.

import ./dependencies
import ./influence
import ./meaning { branches_point_back }
import ./outlets
import ./trace { Trace }

// Gives each statement the earliest quarantined test in which it's an assertion, or has a bearing
// on an assertion or on any leftover value.
pub fn find_reached(traces: [Trace]) -> Map<Text, Size> {
  proved require every trace in traces { branches_point_back(trace.steps) }
  claim every _, index in result { index < traces.size }

  var reached = Map<Text, Size>()
  for index, trace in traces {
    if not trace.is_quarantined { continue }
    found = dependencies.find(trace.steps)
    routes = influence.find_routes(trace.steps, found.inputs)
    values = outlets.find(trace.steps, found, hidden: [])
    for at, step in trace.steps {
      if step.is_test_code or (routes[at] is none and values[at] is none) { continue }
      if not reached.has(step.statement) { reached[step.statement] = index }
    }
  }

  reached
}
