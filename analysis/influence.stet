// Follows influence backward from a trace's assertions.

import ./dependencies { Inputs, are_inputs_of, pass_back }
import ./meaning { depends_on, has_bearing, is_linked }
import ./trace { Run, Step, Trace }

// The shortest way from a step to an assertion. An assertion's own route has no next step.
pub data Route { next: Size?, length: Int }

// Whether just the steps that have a bearing have routes, each of those can be followed, and none
// could be made shorter by going to another step first.
pub spec fn are_routes_of(routes: [Route?], steps: [Step]) -> Bool {
  can_be_followed(routes, steps)
    and every at, route in routes { (route is not none) == has_bearing(steps, at) }
    and has_no_shortcuts(routes, steps, 0)
}

// Whether an assertion's route is empty, and no step from `from` on offers a shorter way.
spec fn has_no_shortcuts(routes: [Route?], steps: [Step], from: Int) -> Bool {
  routes.size == steps.size
    and (every at, step in steps {
      if step.is_assertion { is_within(routes[at], 0) }
    })
    and every later, each in routes {
      every at in 0..later {
        if later >= from and depends_on(steps, later, at) and each is some(route) {
          is_within(routes[at], route.length + 1)
        }
      }
    }
}

pub spec fn is_within(route: Route?, length: Int) -> Bool {
  route is some(known) and known.length <= length
}

spec fn can_be_followed(routes: [Route?], steps: [Step]) -> Bool {
  routes.size == steps.size and every at, each in routes {
    if each is some(route) {
      0 <= route.length < steps.size - at
        and if route.next is some(next) {
          depends_on(steps, next, at)
            and routes[next] is some(rest)
            and route.length == rest.length + 1
        } else {
          steps[at].is_assertion and route.length == 0
        }
    }
  }
}

// Finds a route for each step that has a bearing on an assertion. A step only depends on earlier
// ones, so its route is settled by the time that one backward pass reaches it.
pub fn find_routes(steps: [Step], inputs: [Inputs]) -> List<Route?> {
  proved require are_inputs_of(inputs, steps)
  claim are_routes_of(result, steps)

  var routes: List<Route?> = steps.map(step => {
    if step.is_assertion { Route { next: none, length: 0 } } else { none }
  })

  for at in reverse 0..steps.size {
    invariant can_be_followed(routes, steps) and has_no_shortcuts(routes, steps, at)

    // A route only leads to a step that's been passed, whose own route won't change again.
    invariant every each in routes {
      if each is some(route) and route.next is some(next) { next >= at }
    }

    // No step gets a route that it shouldn't have, and the passed steps have all that they should.
    invariant every each, route in routes {
      if route is not none { has_bearing(steps, each) }
    }

    invariant every each, step in steps {
      if step.is_assertion { routes[each] is not none }
    }

    invariant every later in at..steps.size {
      has_bearing(steps, later) == (routes[later] is not none)
        and every source in inputs[later].sources {
          if routes[later] is not none { routes[source] is not none }
        }
    }

    length = routes[at]?.length else continue
    longer = Route { next: at, length: length + 1 }
    pass_back(edit routes, inputs[at].sources, longer, cost: route => route.length)
  }

  routes
}

// No chain from a step to an assertion has fewer links than that step's route.
pub proof fn route_is_shortest(routes: [Route?], traces: [Trace], chain: [Run], at: Int) {
  require 0 <= at < chain.size and is_linked(chain, traces)
  require are_routes_of(routes, traces[chain[0].trace].steps)
  require traces[chain[0].trace].steps[chain[chain.size - 1].step].is_assertion
  claim is_within(routes[chain[at].step], chain.size - 1 - at)
  decreases chain.size - at

  if at + 1 < chain.size { route_is_shortest(routes, traces, chain, at + 1) }
}
