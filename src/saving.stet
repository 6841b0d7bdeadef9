// The saved game. It holds only what was dialled, since replaying that gives back everything else.
import json { Json }
import ./errands { Errand }
import ./game { Game }
import ./keypad

// Raise this when a released menu is rewired, or says something new. Old calls would otherwise be
// replayed through the new menus, and would fill the notebook with things that the player has never
// heard. A test in saving.tests fails until it's raised.
const edition = 1

data SavedCall { errand: Errand, dialled: Text }
data SavedGame { edition: Int, calls: List<SavedCall> }

SavedGame is Json { is_saved = true }

pub table Unreadable | message: LogLine {
  damaged            | "it's damaged"
  other_edition      | "it's from another edition of the game"
}

pub fn encode(game: Game) -> Text {
  calls =
    game.calls.map(call => SavedCall { errand: call.errand, dialled: keypad.spell(call.buttons) })
  json.encode(SavedGame { edition, calls })
}

pub fn decode(contents: [u8]) -> Game {
  saved = json.decode_saved<SavedGame>(contents) catch _ { fail Unreadable.damaged }
  if saved.edition != edition { fail Unreadable.other_edition }

  var game = Game.new()
  for call in saved.calls {
    buttons = keypad.parse(call.dialled) else fail Unreadable.damaged
    game.ring(call.errand)
    for button in buttons { game.press(button) }
  }

  game
}
