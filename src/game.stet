// All the calls that the player has made, and the notebook that they've filled. Its parts have
// the terms that its claims use, and the proofs.
part proofs/dialling, proofs/notebook, proofs/casebook

import ./call { Call }
import ./casebook { Case, Casebook, Event, Move }
import ./errands { Errand, Pars }
import ./keypad { Button }
import ./keystrokes { Keystroke, has_dialled }
import ./notebook { Finding, Notebook, is_part_of, place_of }
import ./places { Place }
import ./switchboard {
  Prompt, Step, destination, heard_after, is_added, is_as_written, is_step_from,
}

// Only the last call can still be on the line. The calls are Frozen, since the interface copies the
// game at every key.
pub type Game {
  pub readonly calls: List<Frozen<Call>> = [],
  pub readonly notebook: Notebook = Notebook.new(),
  pub readonly casebook: Casebook = Casebook.new(),
}
  // Each note was really heard, on one of the player's calls, after the buttons that it gives.
  claim every finding, route in @notebook.notes {
    was_dialled(@calls, route) and is_part_of(finding, heard_after(route))
  }
  // Whatever was heard at any point of any call is in the notebook, with a route that's no longer.
  claim every route: [Button] {
    if was_dialled(@calls, route) { is_written_up(@notebook, route) }
  }
  // The casebook sums up just the moves that were made, and is keeping up with the latest call.
  claim sums_up(@casebook, @calls)
  claim if @calls.last() is some(latest) { keeps_up(@casebook, latest.buttons) }

pub fn Game.new() -> Game { Game {} }

// Hangs up on any call in progress, and rings the bank again.
pub fn Game.ring(edit self, errand: Errand) {
  claim @calls.size == (old @calls).size + 1 and @calls[..@calls.size - 1] == old @calls
  claim @calls.last() is some(latest) and latest.errand == errand and latest.buttons.is_empty()
  claim @calls[@calls.size - 1].keystrokes.is_empty()
  claim @progress().is_past((old self).progress())

  call = Call.new(errand)
  @notebook.write(call.heard(), call.buttons)
  @casebook.start_call(call.place())
  @calls.push(Frozen.of(call))
  proof no_more_moves(old @calls, @calls)
}

pub fn Game.press(edit self, button: Button) {
  require not @calls.is_empty()

  // The latest call gains just this button, unless it's over, and no other call changes.
  spec last = (old @calls).size - 1
  spec was = (old @calls)[last]
  claim @calls.size == last + 1 and @calls[..last] == (old @calls)[..last]
  claim @calls[last].errand == was.errand
  claim @calls[last].buttons == if was.is_over() { was.buttons } else { was.buttons + [button] }
  claim @calls[last].keystrokes
    == if was.is_over() { was.keystrokes } else { was.keystrokes + [:press(button)] }
  claim @calls == old @calls or @progress().is_past((old self).progress())

  edit call = @calls[@calls.size - 1]
  if call.is_over() { return }

  from = call.place()
  call.edit_value(live => live.press(button))
  @notebook.write(call.heard(), call.buttons)
  move = Move { from, button, to: call.place() }
  @casebook.record(move, call.buttons)
  proof one_more_route(old @calls, @calls, :press(button))
  prove @calls[last].buttons[..was.buttons.size] == was.buttons
  prove every event: Event {
    (old @casebook).this_call.has(event) == has_happened(was.buttons, event)
  } by {
    prove was.buttons[..was.buttons.size] == was.buttons
    prove (old @casebook).this_call.has(event)
      == (old @casebook).had_happened(event, was.buttons.size)
  }

  proof one_more_move(old @calls, @calls, move, @calls[last].buttons)
}

// Takes back the latest call's last button. What it led to was still heard, so the notebook keeps
// it.
pub fn Game.undo(edit self) {
  require not @calls.is_empty()

  // The latest call loses just its last button, if it can, and there's no other change to the
  // calls.
  spec last = (old @calls).size - 1
  spec was = (old @calls)[last]
  claim @calls.size == last + 1 and @calls[..last] == (old @calls)[..last]
  claim @calls[last].errand == was.errand
  claim @calls[last].buttons
    == if was.can_undo() { was.buttons[..was.buttons.size - 1] } else { was.buttons }
  claim @calls[last].keystrokes
    == if was.can_undo() { was.keystrokes + [:undo] } else { was.keystrokes }
  claim @calls == old @calls or @progress().is_past((old self).progress())
  claim identical(@notebook, old @notebook) and identical(@casebook.cases, old @casebook.cases)

  // It costs the player no call, and neither wins a score nor takes one away.
  claim every errand: Errand { @calls_about(errand) == (old self).calls_about(errand) }
  claim every errand: Errand { @best(errand) == (old self).best(errand) }

  edit call = @calls[@calls.size - 1]
  if not call.can_undo() { return }

  call.edit_value(live => live.undo())
  @casebook.rewind(call.buttons.size)

  // The route that's left had been dialled already, so there's nothing new to write down.
  proof one_more_route(old @calls, @calls, :undo)
  proof dialled_on_the_way(old @calls, was.buttons, was.buttons.size - 1)
  proof no_more_moves(old @calls, @calls)
  prove not was.is_success() and not @calls[last].is_success()
}

// The fewest buttons in which the player has done this errand, or none if it's still to do.
pub fn Game.best(self, errand: Errand) -> Size? {
  claim (result is none) == every call in @calls { call.errand != errand or not call.is_success() }
  claim if result is some(score) {
    any call in @calls {
      call.errand == errand and call.is_success() and call.buttons.size == score
    }
  }

  claim every call in @calls {
    if call.errand == errand and call.is_success() {
      result is some(score) and score <= call.buttons.size
    }
  }

  successes = @calls.filter(call => call.errand == errand and call.is_success())
  successes.map(call => call.buttons.size).min()
}

// Nobody is ever shown a score that beats par.
pub proof fn no_score_is_under_par(game: Game, pars: Pars, errand: Errand) {
  claim if game.best(errand) is some(score) { pars.of_errand(errand) <= score }
}

pub fn Game.calls_about(self, errand: Errand) -> Size {
  @calls.count(call => call.errand == errand)
}

// How far a game has got. It changes whenever the game does, since even an undo adds a keystroke.
pub data Progress { calls: Size, keystrokes_in_last: Size? }

// Each change takes a game past all that it was before, so it can't be mistaken for a saved one.
spec fn Progress.is_past(self, earlier: Progress) -> Bool {
  (@calls, @keystrokes_in_last else 0) > (earlier.calls, earlier.keystrokes_in_last else 0)
}

pub fn Game.progress(self) -> Progress {
  Progress { calls: @calls.size, keystrokes_in_last: @calls.last()?.keystrokes.size }
}
