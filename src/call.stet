// One telephone call, from the first ring.
import ./errands { Errand, Pars }
import ./keypad { Button }
import ./keystrokes { Keystroke, has_dialled, remaining }
import ./places { Place }
import ./switchboard { Heard, Line, destination, heard_after }

// `keystrokes` is all that the player has done, and `buttons` is what still counts. `lines` has the
// line before each of those buttons, and then the present one.
pub type Call {
  pub readonly errand: Errand,
  pub readonly keystrokes: List<Keystroke> = [],
  pub readonly buttons: List<Button> = [],
  lines: List<Line> = [Line.answered()],
}
  claim @buttons == remaining(@keystrokes)
  // Where a call has got to depends on its buttons and nothing else.
  claim @lines.size == @buttons.size + 1
  claim every count, line in @lines { line == destination(@buttons[..count]) }
  // No button is counted once a clerk has answered or the line has gone dead.
  claim is_one_call(@buttons)
  claim every route: [Button] {
    if has_dialled(@keystrokes, route) { is_one_call(route) }
  }
  // A keystroke that did nothing isn't kept.
  claim is_playable(@errand, @keystrokes)

pub spec fn is_one_call(buttons: [Button]) -> Bool {
  every count in 0..buttons.size { destination(buttons[..count]).place.kind == :menu }
}

// This keystroke does something, on a call about this errand that has these buttons.
spec fn takes_effect(errand: Errand, buttons: [Button], keystroke: Keystroke) -> Bool {
  place = destination(buttons).place
  match keystroke {
    :press(_) => place.kind == :menu
    :undo => buttons.size > 0 and place != errand.clerk
  }
}

pub spec fn is_playable(errand: Errand, keystrokes: [Keystroke]) -> Bool {
  every at, keystroke in keystrokes { takes_effect(errand, remaining(keystrokes[..at]), keystroke) }
}

pub fn Call.new(errand: Errand) -> Call { Call { errand } }

fn Call.line(self) -> Line {
  claim result == destination(@buttons)

  @lines[@buttons.size]
}

pub fn Call.place(self) -> Place {
  claim result == destination(@buttons).place

  @line().place
}

pub fn Call.is_over(self) -> Bool {
  claim result == (destination(@buttons).place.kind != :menu)

  @line().is_over()
}

pub fn Call.is_success(self) -> Bool {
  claim result == (destination(@buttons).place == @errand.clerk)

  @line().place == @errand.clerk
}

// Every button counts, even one that isn't an option, until the call is over.
pub fn Call.press(edit self, button: Button) {
  claim @errand == old @errand
  claim @buttons == if (old self).is_over() { old @buttons } else { old @buttons + [button] }
  claim @keystrokes
    == if (old self).is_over() { old @keystrokes } else { old @keystrokes + [:press(button)] }

  if @is_over() { return }
  @lines.push(@line().after(button))
  @buttons.push(button)
  @keystrokes.push(:press(button))
}

pub fn Call.can_undo(self) -> Bool {
  claim result == (@buttons.size > 0 and destination(@buttons).place != @errand.clerk)

  not @buttons.is_empty() and not @is_success()
}

// Takes back the last button, even one that ended the call, unless it reached the right clerk.
pub fn Call.undo(edit self) {
  spec was = old self
  claim @errand == was.errand
  claim @buttons == if was.can_undo() { was.buttons[..was.buttons.size - 1] } else { was.buttons }
  claim @keystrokes == if was.can_undo() { was.keystrokes + [:undo] } else { was.keystrokes }
  claim if was.can_undo() { not @is_over() }

  if not @can_undo() { return }
  _ = @lines.pop()
  _ = @buttons.pop()
  @keystrokes.push(:undo)
}

// What the caller heard last.
pub fn Call.heard(self) -> Heard {
  claim result == heard_after(@buttons)

  last = @buttons.last() else return switchboard.greeting()
  @lines[@buttons.size - 1].reply_to(last)
}

// A route that makes par can be dialled to its end, since it meets no dead end or other clerk.
pub proof fn par_takes_one_call(pars: Pars, errand: Errand, buttons: [Button]) {
  require destination(buttons).place == errand.clerk and buttons.size == pars.of_errand(errand)
  claim is_one_call(buttons)

  prove every count in 0..buttons.size { destination(buttons[..count]).place.kind == :menu } by {
    if destination(buttons[..count]).place.kind != :menu { switchboard.stays_over(buttons, count) }
  }
}
