// One telephone call, from the first ring.
import ./errands { Errand, Pars }
import ./keypad { Button }
import ./places { Place }
import ./switchboard { Heard, Line, destination, heard_after }

// `previous` is the line before the last button, from which the reply to it can be played again.
pub type Call {
  pub readonly errand: Errand,
  pub readonly buttons: List<Button> = [],
  line: Line = Line.answered(),
  previous: Line = Line.answered(),
}
  // Where a call has got to depends on its buttons and nothing else.
  claim @line == destination(@buttons)
  claim @previous == destination(@buttons[..max(@buttons.size - 1, 0)])
  // No button is counted once a clerk has answered or the line has gone dead.
  claim is_one_call(@buttons)

pub spec fn is_one_call(buttons: [Button]) -> Bool {
  every count in 0..buttons.size { destination(buttons[..count]).place.kind == :menu }
}

pub fn Call.new(errand: Errand) -> Call { Call { errand } }

pub fn Call.place(self) -> Place {
  claim result == destination(@buttons).place

  @line.place
}

pub fn Call.is_over(self) -> Bool {
  claim result == (destination(@buttons).place.kind != :menu)

  @line.is_over()
}

pub fn Call.is_success(self) -> Bool {
  claim result == (destination(@buttons).place == @errand.clerk)

  @line.place == @errand.clerk
}

// Every button counts, even one that isn't an option, until the call is over.
pub fn Call.press(edit self, button: Button) {
  claim @errand == old @errand
  claim @buttons == if (old self).is_over() { old @buttons } else { old @buttons + [button] }

  if @is_over() { return }
  @previous = @line
  @line = @line.after(button)
  @buttons.push(button)
}

// What the caller heard last.
pub fn Call.heard(self) -> Heard {
  claim result == heard_after(@buttons)

  last = @buttons.last() else return switchboard.greeting()
  @previous.reply_to(last)
}

// A route that makes par can be dialled to its end, since it meets no dead end or other clerk.
pub proof fn par_takes_one_call(pars: Pars, errand: Errand, buttons: [Button]) {
  require destination(buttons).place == errand.clerk and buttons.size == pars.of_errand(errand)
  claim is_one_call(buttons)

  prove every count in 0..buttons.size { destination(buttons[..count]).place.kind == :menu } by {
    if destination(buttons[..count]).place.kind != :menu { switchboard.stays_over(buttons, count) }
  }
}
