// What had happened before each press, summed up as the calls are made. It's told only the buttons
// and the places that were heard, so it knows nothing of what the bank remembers.
import ./keypad { Button }
import ./places { Place }

// Something that happened on a call.
pub type Event = heard(Place) | pressed(menu: Place, button: Button)

// A button that was pressed at a menu, and where it led.
pub data Move { from: Place, button: Button, to: Place }

// `route` is the shortest that ends with the move, and the earliest of those. `always_before` is
// what had happened earlier in the call every time, in the order in which it comes on that route.
pub data Case { route: List<Button>, always_before: List<Event> }

// The cases are in the order in which their moves were first made. `this_call` has what's
// happened on it, in order, with how many buttons had been dialled when each thing first did.
pub type Casebook {
  pub readonly cases: Map<Move, Case> = Map(),
  pub readonly this_call: Map<Event, Size> = Map(),
}

pub fn Casebook.new() -> Casebook { Casebook {} }

pub fn Casebook.start_call(edit self, place: Place) {
  claim identical(@cases, old @cases)
  claim every event: Event { @this_call.has(event) == (event == :heard(place)) }
  claim @this_call[:heard(place)] == 0

  @this_call.clear()
  @this_call[:heard(place)] = 0
}

// This had happened on the call by the time that `count` buttons had been dialled.
pub spec fn Casebook.had_happened(self, event: Event, count: Int) -> Bool {
  @this_call.get(event) is some(first) and first <= count
}

// Takes the call back to its first `count` buttons. The moves that came after were still made, but
// they're no evidence for what happens next.
pub fn Casebook.rewind(edit self, count: Size) {
  claim identical(@cases, old @cases)
  claim every event: Event {
    @this_call.get(event)
      == if (old self).had_happened(event, count) { (old @this_call).get(event) } else { none }
  }

  @this_call.retain((_, first) => first <= count)
}

// `route` is all that still counts on this call, ending with the move's button.
pub fn Casebook.record(edit self, move: Move, route: [Button]) {
  claim every other: Move {
    if other != move { @cases.get(other) == (old @cases).get(other) }
  }

  spec before = (old @cases).get(move)
  claim @cases.has(move)
  claim @cases[move].route == match before {
    some(known) if known.route.size <= route.size => known.route
    else => route
  }

  claim every event: Event {
    @cases[move].always_before.has(event)
      == ((old @this_call).has(event)
        and if before is some(known) { known.always_before.has(event) })
  }

  claim every event: Event {
    @this_call.has(event)
      == ((old @this_call).has(event)
        or event == :pressed(move.from, move.button)
        or event == :heard(move.to))
  }

  claim every event, first in @this_call { first == ((old @this_call).get(event) else route.size) }

  if edit @cases.get(move) is some(known) {
    if route.size < known.route.size {
      known = Case {
        route,
        always_before: @this_call.keys().filter(event => known.always_before.has(event)),
      }
    } else {
      known.always_before.retain(event => @this_call.has(event))
    }
  } else {
    @cases[move] = Case { route, always_before: @this_call.keys() }
  }

  _ = @this_call.get_or_insert(:pressed(move.from, move.button), route.size)
  _ = @this_call.get_or_insert(:heard(move.to), route.size)
}

fn Move.has_same_key(self, other: Move) -> Bool { @from == other.from and @button == other.button }

// The same button at the same menu has also led somewhere else.
pub fn Casebook.is_odd(self, move: Move) -> Bool {
  claim result == any to: Place { to != move.to and @cases.has(Move { ..move, to }) }

  @cases.any((other, _) => other.has_same_key(move) and other.to != move.to)
}

fn Casebook.is_before_every_press(self, event: Event, move: Move) -> Bool {
  @cases.all((other, known) => not other.has_same_key(move) or known.always_before.has(event))
}

// What always came before this move, less what came before its button wherever that led.
pub fn Casebook.evidence(self, move: Move) -> List<Event> {
  require @cases.has(move)
  claim every event: Event {
    result.has(event)
      == (@cases[move].always_before.has(event) and any to: Place {
        @cases.get(Move { ..move, to }) is some(known) and not known.always_before.has(event)
      })
  }

  @cases[move].always_before.filter(event => not @is_before_every_press(event, move))
}

pub fn Event.in_words(self) -> Text {
  match self {
    :heard(place) => "heard {place.title}"
    :pressed(menu, button) => "pressed {button.symbol} at {menu.title}"
  }
}
