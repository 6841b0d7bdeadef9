// What a game's calls have dialled, and the moves that they've made. The other proofs start here.
part of game

// It counts even if some of its buttons were then taken back.
pub spec fn was_dialled(calls: [Frozen<Call>], route: [Button]) -> Bool {
  any call in calls { has_dialled(call.keystrokes, route) }
}

// Whatever comes before the end of a route that was dialled was dialled too.
pub proof fn dialled_on_the_way(calls: [Frozen<Call>], route: [Button], count: Int) {
  require was_dialled(calls, route) and 0 <= count <= route.size
  claim was_dialled(calls, route[..count])

  prove every call in calls {
    if has_dialled(call.keystrokes, route) { has_dialled(call.keystrokes, route[..count]) }
  } by {
    if has_dialled(call.keystrokes, route) {
      keystrokes.passes_through(call.keystrokes, route, count)
    }
  }
}

// A keystroke adds no route but the one that it leaves on the display.
proof fn one_more_route(before: [Frozen<Call>], after: [Frozen<Call>], keystroke: Keystroke) {
  require before.size == after.size > 0 and before[..before.size - 1] == after[..after.size - 1]

  spec last = after.size - 1

  require after[last].keystrokes == before[last].keystrokes + [keystroke]

  claim every route: [Button] {
    was_dialled(after, route) == (was_dialled(before, route) or route == after[last].buttons)
  }
}

// The route's last button was pressed at the move's menu, and led to its place.
spec fn ends_with_move(route: [Button], move: Move) -> Bool {
  route.last() == move.button
    and destination(route[..route.size - 1]).place == move.from
    and destination(route).place == move.to
}

// The player has dialled this route, and its last button made this move.
pub spec fn was_made_by(calls: [Frozen<Call>], move: Move, route: [Button]) -> Bool {
  opaque

  was_dialled(calls, route) and ends_with_move(route, move)
}

pub spec fn was_made(game: Game, move: Move) -> Bool {
  any route: [Button] { was_made_by(game.calls, move, route) }
}
