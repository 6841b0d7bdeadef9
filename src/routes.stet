// Finds the shortest route to everywhere that a call can get.
import ./keypad { Button }
import ./places { Place }
import ./switchboard { Line, dial }

// The search is over lines and not places, since one place may have to be visited again with the
// system knowing something else.
pub fn shortest_routes() -> Map<Line, List<Button>> {
  var routes = Map<Line, List<Button>>(), waiting = Deque<Line>()
  routes[Line.answered()] = []
  waiting.push_back(Line.answered())
  while waiting.pop_front() is some(line) {
    for button in Button.all {
      next = line.after(button)
      if routes.get(next) is some(known) and known.size <= routes[line].size + 1 { continue }
      routes[next] = routes[line] + [button]
      waiting.push_back(next)
    }
  }

  routes
}

// Returns the fewest buttons that reach each place. A place that can't be reached is left out.
pub fn fewest_buttons() -> Map<Place, Size> {
  var fewest = Map<Place, Size>()
  for line, route in shortest_routes() {
    if fewest.get(line.place) is some(known) and known <= route.size { continue }
    fewest[line.place] = route.size
  }

  fewest
}
