// Gathers the statements that a suite's traces executed, and the chains of those that they checked.

import ./influence { Route, are_routes_of, route_is_shortest }
import ./meaning {
  has_bearing, is_as_good, is_chain, is_checked, is_executed, is_in_running_order, is_linked,
  is_run_of, is_step_of, ran_before, ran_first,
}
import ./trace { Run, Trace }

// The run of a statement that's nearest to an assertion, and the length of its route.
pub data Start { trace: Size, step: Size, length: Int }

pub data Coverage {
  // These are in the order that they first ran.
  executed: Set<Text> = Set(),
  checked: Map<Text, Start> = Map(),

  // This has a list for each trace that's been added.
  routes: List<List<Route?>> = [],
}

// Whether this is the coverage of the first `count` traces.
pub spec fn Coverage.is_of(self, traces: [Trace], count: Int) -> Bool {
  @routes.size == count
    and count <= traces.size
    and is_in_running_order(@executed.keys(), traces)
    and (every index, routes in @routes { are_routes_of(routes, traces[index].steps) })
    and (every statement, start in @checked {
      start.trace < count
        and start.is_for(statement, traces)
        and start.has_length_in(@routes[start.trace])
    })
    and (every index, routes in @routes {
      are_nearest(@checked, index, traces[index], routes, routes.size)
    })
    and every statement: Text {
      @executed.has(statement) == is_executed(traces[..count], statement)
        and @checked.has(statement) == is_checked(traces[..count], statement)
    }
}

pub spec fn Start.is_for(self, statement: Text, traces: [Trace]) -> Bool {
  @trace < traces.size
    and not traces[@trace].is_quarantined
    and has_bearing(traces[@trace].steps, @step)
    and is_run_of(traces[@trace].steps[@step], statement)
}

spec fn Start.has_length_in(self, routes: [Route?]) -> Bool {
  @step < routes.size and routes[@step] is some(route) and route.length == @length
}

// Whether this start is nearer to an assertion than another run, or as near and no later.
spec fn Start.is_as_near(self, trace: Int, step: Int, length: Int) -> Bool {
  @length < length
    or (@length == length and (@trace < trace or (@trace == trace and @step <= step)))
}

// Whether none of a trace's steps before `end` would be a better start than its statement has.
spec fn are_nearest(
  starts: Map<Text, Start>,
  index: Int,
  trace: Trace,
  routes: [Route?],
  end: Int,
) -> Bool {
  routes.size == trace.steps.size and every at, step in trace.steps {
    if at < end
        and not trace.is_quarantined
        and not step.is_test_code
        and routes[at] is some(route) {
      starts.get(step.statement) is some(start) and start.is_as_near(index, at, route.length)
    }
  }
}

// Adds the trace at `index`, which has to be the next one.
pub fn Coverage.add(edit self, traces: [Trace], index: Size, take routes: List<Route?>) {
  proved require index < traces.size and @is_of(traces, index)
  proved require are_routes_of(routes, traces[index].steps)
  claim @is_of(traces, index + 1)

  steps = traces[index].steps
  for at, step in steps {
    invariant every statement, start in @checked {
      start.is_for(statement, traces)
        and if start.trace == index {
          start.step < at and start.has_length_in(routes)
        } else {
          start.trace < index and start.has_length_in(@routes[start.trace])
        }
    }

    invariant are_nearest(@checked, index, traces[index], routes, at)
    invariant every done, each in @routes {
      are_nearest(@checked, done, traces[done], each, each.size)
    }

    invariant is_in_running_order(@executed.keys(), traces)
    invariant every statement: Text {
      @executed.has(statement) == ran_before(traces, statement, index, at)
    }

    invariant every statement: Text {
      @checked.has(statement)
        == ((old @checked).has(statement) or any done in 0..at {
          not traces[index].is_quarantined
            and is_run_of(steps[done], statement)
            and has_bearing(steps, done)
        })
    }

    if step.is_test_code { continue }
    prove every statement in @executed {
      @executed.has(step.statement) or ran_first(traces, statement, step.statement)
    }

    @executed.add(step.statement)
    if traces[index].is_quarantined { continue }
    length = routes[at]?.length else continue
    if @checked.get(step.statement) is some(known) and known.length <= length { continue }
    @checked[step.statement] = Start { trace: index, step: at, length }
  }

  @routes.push(routes)
}

pub fn Coverage.chain(self, traces: [Trace], statement: Str) -> List<Run>? {
  proved require @is_of(traces, traces.size)
  claim (result is not none) == @checked.has(statement)
  claim if result is some(chain) { is_chain(chain, traces, statement) }
  claim if result is some(chain) {
    every other: List<Run> {
      if is_chain(other, traces, statement) { is_as_good(chain, other) }
    }
  }

  start = try @checked.get(statement)
  steps = traces[start.trace].steps
  routes = @routes[start.trace]
  var at = start.step
  var chain: List<Run> = [Run { trace: start.trace, step: at, statement }]
  for links in 0..start.length {
    invariant has_bearing(steps, at) and chain.size > 0 and is_linked(chain, traces)
    invariant chain[chain.size - 1].step == at
    invariant chain[0].trace == start.trace and chain[0].step == start.step
    invariant chain.size == links + 1 and routes[at]?.length == start.length - links

    at = routes[at]?.next else never
    chain.push(Run { trace: start.trace, step: at, statement: steps[at].statement })
  }

  prove every other: List<Run> {
    if is_chain(other, traces, statement) {
      start.is_as_near(other[0].trace, other[0].step, other.size - 1)
    }
  } by {
    route_is_shortest(@routes[other[0].trace], traces, other, 0)
  }

  chain
}
