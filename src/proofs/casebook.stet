// The casebook sums up just the moves that were made, and what came before each.
part of game

// It happened in the course of dialling these buttons, from the start of a call.
pub spec fn has_happened(buttons: [Button], event: Event) -> Bool {
  if event == :heard(destination(buttons).place) { return true }
  last = buttons.last() else return false
  earlier = buttons[..buttons.size - 1]
  event == :pressed(destination(earlier).place, last) or has_happened(earlier, event)
}

spec fn keeps_up(casebook: Casebook, buttons: [Button]) -> Bool {
  (every _, first in casebook.this_call { first <= buttons.size })
    and every count in 0..=buttons.size {
      every event: Event {
        casebook.had_happened(event, count) == has_happened(buttons[..count], event)
      }
    }
}

// It had happened earlier in the call, every time that the move was made.
pub spec fn always_came_before(calls: [Frozen<Call>], move: Move, event: Event) -> Bool {
  opaque

  every route: [Button] {
    if was_made_by(calls, move, route) { has_happened(route[..route.size - 1], event) }
  }
}

spec fn sums_up(casebook: Casebook, calls: [Frozen<Call>]) -> Bool {
  (every move, known in casebook.cases { was_made_by(calls, move, known.route) })
    and (every move: Move {
      every route: [Button] {
        if was_made_by(calls, move, route) {
          casebook.cases.get(move) is some(known) and known.route.size <= route.size
        }
      }
    })
    and every move, known in casebook.cases {
      every event: Event {
        known.always_before.has(event) == always_came_before(calls, move, event)
      }
    }
}

// Ringing makes no move, and nor does an undo.
proof fn no_more_moves(before: [Frozen<Call>], after: [Frozen<Call>]) {
  require every route: [Button] {
    route.is_empty() or was_dialled(after, route) == was_dialled(before, route)
  }

  claim every move: Move {
    every route: [Button] {
      was_made_by(after, move, route) == was_made_by(before, move, route)
    }
  }

  claim every move: Move {
    every event: Event {
      always_came_before(after, move, event) == always_came_before(before, move, event)
    }
  }
}

// A press makes just one move, by just one new route.
proof fn one_more_move(
  before: [Frozen<Call>],
  after: [Frozen<Call>],
  made: Move,
  dialled: [Button],
) {
  require every route: [Button] {
    was_dialled(after, route) == (was_dialled(before, route) or route == dialled)
  }

  require ends_with_move(dialled, made)

  claim every move: Move {
    every route: [Button] {
      was_made_by(after, move, route)
        == (was_made_by(before, move, route) or (move == made and route == dialled))
    }
  }

  claim every move: Move {
    every event: Event {
      always_came_before(after, move, event)
        == (always_came_before(before, move, event)
          and (move != made or has_happened(dialled[..dialled.size - 1], event)))
    }
  }
}

pub proof fn cases_are_the_moves(game: Game, move: Move) {
  claim game.casebook.cases.has(move) == was_made(game, move)
}
