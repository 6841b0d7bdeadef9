// All the calls that the player has made, and the notebook that they've filled.
import ./call { Call }
import ./errands { Errand }
import ./keypad { Button }
import ./notebook { Notebook }

// Only the last call can still be on the line.
pub type Game {
  pub readonly calls: List<Call> = [],
  pub readonly notebook: Notebook = Notebook.new(),
}

pub fn Game.new() -> Game { Game {} }

// Hangs up on any call in progress, and rings the bank again.
pub fn Game.ring(edit self, errand: Errand) {
  call = Call.new(errand)
  @notebook.write(call.heard(), call.buttons)
  @calls.push(call)
}

pub fn Game.press(edit self, button: Button) {
  require not @calls.is_empty()

  edit call = @calls[@calls.size - 1]
  call.press(button)
  @notebook.write(call.heard(), call.buttons)
}

// The fewest buttons in which the player has done this errand, or none if it's still to do.
pub fn Game.best(self, errand: Errand) -> Size? {
  successes = @calls.filter(call => call.errand == errand and call.is_success())
  successes.map(call => call.buttons.size).min()
}

pub fn Game.calls_about(self, errand: Errand) -> Size {
  @calls.count(call => call.errand == errand)
}
