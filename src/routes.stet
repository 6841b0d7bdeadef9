// Finds the shortest route to everywhere that a call can get.
import ./keypad { Button }
import ./places { Place }
import ./switchboard { Line, destination }

type Routes = Map<Line, List<Button>>

spec fn all_lead_there(routes: Routes) -> Bool {
  every line, route in routes { destination(route) == line }
}

spec fn has_within(routes: Routes, line: Line, limit: Int) -> Bool {
  routes.get(line) is some(route) and route.size <= limit
}

// No button from this line would make a new route, or a shorter one.
spec fn is_explored(routes: Routes, line: Line, size: Int) -> Bool {
  every button: Button { has_within(routes, line.after(button), size + 1) }
}

proof fn nothing_is_shorter(routes: Routes, buttons: [Button]) {
  require has_within(routes, Line.answered(), 0)
  require every line, route in routes { is_explored(routes, line, route.size) }
  claim has_within(routes, destination(buttons), buttons.size)

  if buttons.size > 0 { nothing_is_shorter(routes, buttons[..buttons.size - 1]) }
}

// The search is over lines and not places, since one place may have to be visited again with the
// system knowing something else.
fn shortest_routes() -> Routes {
  claim all_lead_there(result)
  claim every buttons: [Button] { has_within(result, destination(buttons), buttons.size) } by {
    nothing_is_shorter(result, buttons)
  }

  var routes = Routes(), waiting = Set<Line>()
  routes[Line.answered()] = []
  waiting.add(Line.answered())
  while not waiting.is_empty() {
    invariant all_lead_there(routes) and has_within(routes, Line.answered(), 0)
    invariant every line in waiting { routes.has(line) }
    invariant every line, route in routes {
      waiting.has(line) or is_explored(routes, line, route.size)
    }

    var improved = Set<Line>()
    for current in waiting {
      // The routes stay true, and each line is either explored or due to be, in this round or the
      // next.
      invariant all_lead_there(routes) and has_within(routes, Line.answered(), 0)
      invariant every line in waiting { routes.has(line) }
      invariant every line in improved { routes.has(line) }
      invariant every line, route in routes {
        _rest.has(line) or improved.has(line) or is_explored(routes, line, route.size)
      }

      explore(current, edit routes, edit improved)
    }

    waiting = improved
  }

  routes
}

// Tries each button from a line that has a route, and notes the lines whose routes that improves.
fn explore(from: Line, edit routes: Routes, edit improved: Set<Line>) {
  proved require routes.has(from) and all_lead_there(routes)
  claim all_lead_there(routes)
  claim is_explored(routes, from, (old routes)[from].size)
  claim every line, route in old routes { has_within(routes, line, route.size) }
  claim every line, route in routes { improved.has(line) or (old routes).get(line) == route }
  claim every line in old improved { improved.has(line) }
  claim every line in improved { routes.has(line) or (old improved).has(line) }

  start = copy routes[from]
  for at, button in Button.all {
    invariant all_lead_there(routes)
    invariant every done in Button.all[..at] {
      has_within(routes, from.after(done), start.size + 1)
    }

    next = from.after(button)
    if routes.get(next) is some(known) and known.size <= start.size + 1 { continue }
    routes[next] = start + [button]
    improved.add(next)
  }
}

pub spec fn is_reached_in(place: Place, count: Int) -> Bool {
  any buttons: [Button] {
    buttons.size == count and destination(buttons).place == place
  }
}

// Returns the fewest buttons that reach each place. A place that can't be reached is left out.
pub fn fewest_buttons() -> Map<Place, Size> {
  claim every place, count in result { is_reached_in(place, count) }
  claim every buttons: [Button] {
    result.get(destination(buttons).place) is some(count) and count <= buttons.size
  }

  routes = shortest_routes()
  var fewest = Map<Place, Size>()
  for line, route in routes {
    invariant every seen, its_route in routes {
      _rest.has(seen) or (fewest.get(seen.place) is some(count) and count <= its_route.size)
    }

    if fewest.get(line.place) is some(known) and known <= route.size { continue }
    fewest[line.place] = route.size
  }

  fewest
}
