// What a game's calls have dialled, and the moves that they've made. The other proofs start here.
part of game

// It counts even if some of its buttons were then taken back.
pub spec fn was_dialled(calls: [Frozen<Call>], route: [Button]) -> Bool {
  any call in calls { has_dialled(call.keystrokes, route) }
}

// Whatever comes before the end of a route that was dialled was dialled too.
pub proof fn dialled_on_the_way(calls: [Frozen<Call>], route: [Button], count: Int) {
  require was_dialled(calls, route) and 0 <= count <= route.size
  claim was_dialled(calls, route[..count])

  prove every call in calls {
    if has_dialled(call.keystrokes, route) { has_dialled(call.keystrokes, route[..count]) }
  } by {
    if has_dialled(call.keystrokes, route) {
      keystrokes.passes_through(call.keystrokes, route, count)
    }
  }
}

// A keystroke adds no route but the one that it leaves on the display.
proof fn one_more_route(before: [Frozen<Call>], after: [Frozen<Call>], keystroke: Keystroke) {
  require before.size == after.size > 0 and before[..before.size - 1] == after[..after.size - 1]

  spec last = after.size - 1

  require after[last].keystrokes == before[last].keystrokes + [keystroke]

  claim every route: [Button] {
    was_dialled(after, route) == (was_dialled(before, route) or route == after[last].buttons)
  }
}

// At this point of a call, the button was pressed in one place, and led to the other.
pub spec fn has_led(buttons: [Button], at: Int, from: Place, button: Button, to: Place) -> Bool {
  0 <= at < buttons.size
    and buttons[at] == button
    and destination(buttons[..at]).place == from
    and destination(buttons[..at + 1]).place == to
}

// The player has dialled this route, and its last button made this move.
pub spec fn was_made_by(calls: [Frozen<Call>], move: Move, route: [Button]) -> Bool {
  opaque

  was_dialled(calls, route) and has_led(route, route.size - 1, move.from, move.button, move.to)
}

pub spec fn was_made(game: Game, move: Move) -> Bool {
  any route: [Button] { was_made_by(game.calls, move, route) }
}
