// Follows influence backward from a trace's assertions.

import ./dependencies { Inputs, are_inputs_of }
import ./meaning { depends_on, has_bearing }
import ./trace { Step }

// The shortest way from a step to an assertion. An assertion's own route has no next step.
pub data Route { next: Size?, length: Int }

// Whether just the steps that have a bearing have routes, and each of those can be followed.
pub spec fn are_routes_of(routes: [Route?], steps: [Step]) -> Bool {
  can_be_followed(routes, steps)
    and every at, route in routes { (route is not none) == has_bearing(steps, at) }
}

spec fn can_be_followed(routes: [Route?], steps: [Step]) -> Bool {
  routes.size == steps.size and every at, each in routes {
    if each is some(route) {
      if route.next is some(next) {
        depends_on(steps, next, at) and routes[next] is not none
      } else {
        steps[at].is_assertion
      }
    }
  }
}

// Finds a route for each step that has a bearing on an assertion. A step only depends on earlier
// ones, so its route is settled by the time that one backward pass reaches it.
pub fn find_routes(steps: [Step], inputs: [Inputs]) -> List<Route?> {
  proved require are_inputs_of(inputs, steps)
  claim are_routes_of(result, steps)

  var routes: List<Route?> = steps.map(step => {
    if step.is_assertion { Route { next: none, length: 0 } } else { none }
  })

  for at in reverse 0..steps.size {
    invariant can_be_followed(routes, steps)

    // No step gets a route that it shouldn't have, and the passed steps have all that they should.
    invariant every each, route in routes {
      if route is not none { has_bearing(steps, each) }
    }

    invariant every each, step in steps {
      if step.is_assertion { routes[each] is not none }
    }

    invariant every later in at..steps.size {
      has_bearing(steps, later) == (routes[later] is not none)
        and every source in inputs[later].sources {
          if routes[later] is not none { routes[source] is not none }
        }
    }

    length = routes[at]?.length else continue
    offer(edit routes, inputs[at].sources, Route { next: at, length: length + 1 })
  }

  routes
}

// Gives this route to each source that has none as short.
fn offer(edit routes: List<Route?>, sources: [Size], route: Route) {
  proved require every source in sources { source < routes.size }
  claim routes.size == old routes.size
  claim every source in sources { routes[source] is not none }
  claim every at, each in routes {
    each == (old routes)[at] or (each == route and sources.has(at))
  }

  for source in sources {
    if routes[source] is some(known) and known.length <= route.length { continue }
    routes[source] = route
  }
}
