// Finds the assertions that depend only on a test's own constants.

import ./dependencies { Inputs, are_inputs_of }
import ./meaning {
  is_assertion_of, is_constant, is_constant_assertion, is_earlier, is_first_assertion_of,
  is_step_of,
}
import ./trace { Run, Step, Trace }

// Whether these runs name just the constant assertions of the first `count` traces. They're first
// runs, in the order that they ran, so a test's assertion is never listed twice.
pub spec fn are_constant_assertions(runs: [Run], traces: [Trace], count: Int) -> Bool {
  (every run in runs { run.trace < count and is_reportable(run, traces) })
    and are_in_order(runs)
    and every index, trace in traces {
      every step in trace.steps {
        if index < count and is_constant_assertion(trace.steps, step.statement) {
          any run in runs { run.trace == index and run.statement == step.statement }
        }
      }
    }
}

spec fn are_in_order(runs: [Run]) -> Bool {
  every at, run in runs {
    every before in 0..at { is_earlier(runs[before], run) }
  }
}

spec fn is_reportable(run: Run, traces: [Trace]) -> Bool {
  is_step_of(run, traces)
    and is_first_assertion_of(traces[run.trace].steps, run.step, run.statement)
    and is_constant_assertion(traces[run.trace].steps, run.statement)
}

// Adds the first run of each constant assertion in the trace at `index`. An assertion in a loop is
// left out if any of its runs saw the program, since it does check something.
pub fn add_assertions(edit runs: List<Run>, traces: [Trace], index: Size, inputs: [Inputs]) {
  proved require index < traces.size and are_inputs_of(inputs, traces[index].steps)
  proved require are_constant_assertions(runs, traces, index)
  claim are_constant_assertions(runs, traces, index + 1)

  steps = traces[index].steps
  runs.append(first_runs(steps, mark(steps, inputs)).map(at => {
    Run { trace: index, step: at, statement: steps[at].statement }
  }))
}

fn mark(steps: [Step], inputs: [Inputs]) -> List<Bool> {
  proved require are_inputs_of(inputs, steps)
  claim result.size == steps.size and every at, mark in result { mark == is_constant(steps, at) }

  var marks = List<Bool>()
  for each in inputs {
    has_constant_sources = each.sources.all(source => steps[source].is_test_code and marks[source])
    marks.push(has_constant_sources and not each.is_from_outside)
  }

  marks
}

spec fn is_rising(positions: [Size]) -> Bool {
  every at, position in positions {
    every before in 0..at { positions[before] < position }
  }
}

fn first_runs(steps: [Step], marks: [Bool]) -> List<Size> {
  proved require marks.size == steps.size
  proved require every at, mark in marks { mark == is_constant(steps, at) }
  claim every at in result {
    at < steps.size
      and is_first_assertion_of(steps, at, steps[at].statement)
      and is_constant_assertion(steps, steps[at].statement)
  }

  claim is_rising(result)
  claim every step in steps {
    if is_constant_assertion(steps, step.statement) {
      any at in result { steps[at].statement == step.statement }
    }
  }

  var first = Map<Text, Size>(), varying = Set<Text>()
  for at, step in steps {
    invariant every statement, run in first {
      run < at and is_first_assertion_of(steps, run, statement)
    }

    invariant is_rising(first.values())
    invariant every done in 0..at {
      if steps[done].is_assertion { first.has(steps[done].statement) }
    }

    invariant every statement: Text {
      varying.has(statement)
        == any done in 0..at { is_assertion_of(steps[done], statement) and not marks[done] }
    }

    if not step.is_assertion { continue }
    if not first.has(step.statement) { first[step.statement] = at }
    if not marks[at] { varying.add(step.statement) }
  }

  first.values().filter(at => not varying.has(steps[at].statement))
}
