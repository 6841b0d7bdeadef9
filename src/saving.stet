// The saved game. It holds only what was dialled, since replaying that gives back everything else.
// That includes the keys that were taken back, or the notebook would lose what they led to.
import json { Json }
import ./call { is_playable }
import ./errands { Errand }
import ./game { Game }
import ./keystrokes { Keystroke }
import ./spelling { spell, spells }

// Raise this when a released menu is rewired, or says something new. Old calls would otherwise be
// replayed through the new menus, and would fill the notebook with things that the player has never
// heard. A test in saving.tests fails until it's raised.
const edition = 1

data SavedCall { errand: Errand, dialled: Text }
data SavedGame { edition: Int, calls: List<SavedCall> }

SavedGame is Json { is_saved = true }

pub table Unreadable | message: LogLine {
  damaged            | "it's damaged"
  other_edition      | "it's from another edition of the game"
}

spec fn is_record_of(saved: SavedGame, game: Game) -> Bool {
  saved.edition == edition
    and saved.calls.size == game.calls.size
    and every at, call in game.calls {
      saved.calls[at].errand == call.errand and spells(saved.calls[at].dialled, call.keystrokes)
    }
}

fn record(game: Game) -> SavedGame {
  claim is_record_of(result, game)

  calls = game.calls.map(call => SavedCall { errand: call.errand, dialled: spell(call.keystrokes) })

  SavedGame { edition, calls }
}

pub fn encode(game: Game) -> Text { json.encode(record(game)) }

pub fn decode(contents: [u8]) -> Game {
  // No game is made up for a file that can't be read.
  claim if succeeds { is_record_of(json.decode_saved<SavedGame>(contents), result) }

  saved = json.decode_saved<SavedGame>(contents) catch _ { fail why_unreadable(contents) }
  replay(saved)
}

// Another edition may have errands or fields that this one doesn't, so only its number is read.
fn why_unreadable(contents: [u8]) -> Unreadable {
  document = json.parse(contents) catch _ { return :damaged }
  number = document.root().at("edition").as_int() else return :damaged
  if number == edition { :damaged } else { :other_edition }
}

fn replay(saved: SavedGame) -> Game {
  claim if saved.edition != edition { fails }

  // It accepts just what some game would be saved as, and leaves out no key.
  claim if succeeds { is_record_of(saved, result) }
  claim every played: Game {
    if is_record_of(saved, played) { succeeds and result.calls == played.calls }
  }

  if saved.edition != edition { fail Unreadable.other_edition }

  var game = Game.new()
  for at, call in saved.calls {
    // The calls that have been replayed so far are those of the game that was saved.
    invariant every played: Game {
      if is_record_of(saved, played) { game.calls == played.calls[..at] }
    }

    typed = spelling.parse<Keystroke>(call.dialled) else fail Unreadable.damaged
    replay_call(edit game, call.errand, typed)
  }

  game
}

fn replay_call(edit game: Game, errand: Errand, typed: [Keystroke]) {
  spec last = (old game.calls).size
  claim game.calls.size == last + 1 and game.calls[..last] == old game.calls
  claim game.calls[last].errand == errand
  claim if is_playable(errand, typed) { succeeds }
  claim if succeeds { game.calls[last].keystrokes == typed }

  game.ring(errand)
  for keystroke in typed {
    latest = game.calls[game.calls.size - 1]
    match keystroke {
      :press(button) if not latest.is_over() => game.press(button)
      :undo if latest.can_undo() => game.undo()
      else => fail Unreadable.damaged
    }
  }
}

// A saved game is never refused by its own edition, and loads with the same calls.
pub proof fn reads_back(game: Game) { claim decode(encode(game)).calls == game.calls }
