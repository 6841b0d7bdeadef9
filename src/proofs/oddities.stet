// What the list of oddities says about a game's calls.
part of oddities

import ../game {
  Game, always_came_before, cases_are_the_moves, dialled_on_the_way, has_happened,
  pages_have_the_prompts, was_made, was_made_by, was_read_out,
}
import ../places { Place }
import ../switchboard { Prompt, heard_after }

// A move is listed exactly when it's been made, and its key has also led somewhere else.
pub proof fn oddities_are_the_forks(game: Game, move: Move) {
  spec is_listed = any oddity in list(game.notebook, game.casebook) { oddity.move == move }
  claim is_listed
    == (was_made(game, move)
      and any to: Place { to != move.to and was_made(game, Move { ..move, to }) })

  cases_are_the_moves(game, move)
  prove every to: Place {
    game.casebook.cases.has(Move { ..move, to }) == was_made(game, Move { ..move, to })
  } by {
    cases_are_the_moves(game, Move { ..move, to })
  }

  // The menu was heard just before, so it has a page.
  if game.casebook.cases.get(move) is some(known) {
    prove was_made_by(game.calls, move, known.route)
    count = known.route.size - 1
    recording = heard_after(known.route[..count]).recording
    prove recording.place == move.from
    dialled_on_the_way(game.calls, known.route, count)
    prove game.notebook.notes.has(:recording(recording))
  }
}

// All that an oddity says follows from the keys that were pressed and the menus that were heard.
pub proof fn oddities_give_nothing_away(game: Game, oddity: Oddity) {
  require list(game.notebook, game.casebook).has(oddity)

  spec move = oddity.move
  claim if oddity.label is some(label) {
    was_read_out(game, move.from, Prompt { button: move.button, label })
  }

  claim was_made_by(game.calls, move, oddity.route)
  claim every route: [Button] {
    if was_made_by(game.calls, move, route) { oddity.route.size <= route.size }
  }

  claim every event: Event {
    oddity.evidence.has(event)
      == (always_came_before(game.calls, move, event)
        and not every to: Place { always_came_before(game.calls, Move { ..move, to }, event) })
  }

  // So there's no evidence that the player can't see again by ringing back.
  claim every event in oddity.evidence {
    has_happened(oddity.route[..oddity.route.size - 1], event)
  }

  if oddity.label is some(label) {
    pages_have_the_prompts(game, move.from, Prompt { button: move.button, label })
  }
}
