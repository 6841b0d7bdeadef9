// All the calls that the player has made, and the notebook that they've filled.
import ./call { Call }
import ./errands { Errand }
import ./keypad { Button }
import ./notebook { Finding, Notebook, is_part_of }
import ./switchboard { heard_after }

// Only the last call can still be on the line.
pub type Game {
  pub readonly calls: List<Call> = [],
  pub readonly notebook: Notebook = Notebook.new(),
}
  // Each note was really heard, on one of the player's calls, after the buttons that it gives.
  claim every finding, route in @notebook.notes {
    was_dialled(@calls, route) and is_part_of(finding, heard_after(route))
  }
  // Whatever was heard at any point of any call is in the notebook.
  claim every call in @calls { is_written_up(@notebook, call.buttons) }

spec fn was_dialled(calls: [Call], route: [Button]) -> Bool {
  any call in calls {
    route.size <= call.buttons.size and call.buttons[..route.size] == route
  }
}

spec fn is_written_up(book: Notebook, buttons: [Button]) -> Bool {
  every count in 0..=buttons.size {
    every finding: Finding {
      if is_part_of(finding, heard_after(buttons[..count])) { book.notes.has(finding) }
    }
  }
}

pub fn Game.new() -> Game { Game {} }

// Hangs up on any call in progress, and rings the bank again.
pub fn Game.ring(edit self, errand: Errand) {
  call = Call.new(errand)
  @notebook.write(call.heard(), call.buttons)
  @calls.push(call)
}

pub fn Game.press(edit self, button: Button) {
  require not @calls.is_empty()

  edit call = @calls[@calls.size - 1]
  call.press(button)
  @notebook.write(call.heard(), call.buttons)
}

// The fewest buttons in which the player has done this errand, or none if it's still to do.
pub fn Game.best(self, errand: Errand) -> Size? {
  claim (result is none) == every call in @calls { call.errand != errand or not call.is_success() }
  claim if result is some(score) {
    any call in @calls {
      call.errand == errand and call.is_success() and call.buttons.size == score
    }
  }

  successes = @calls.filter(call => call.errand == errand and call.is_success())
  successes.map(call => call.buttons.size).min()
}

pub fn Game.calls_about(self, errand: Errand) -> Size {
  @calls.count(call => call.errand == errand)
}

// How far a game has got. It changes whenever the game does, since calls only ever grow.
pub data Progress { calls: Size, buttons_in_last: Size? }

pub fn Game.progress(self) -> Progress {
  Progress { calls: @calls.size, buttons_in_last: @calls.last()?.buttons.size }
}
