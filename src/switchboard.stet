// Routes a call. Nothing here depends on the errand, the time or any earlier call.
import ./bank
import ./keypad { Button }
import ./memory { Memory }
import ./places { Place }

// All there is to know about a call in progress.
pub type Line { pub readonly place: Place, memory: Memory }

pub fn Line.answered() -> Line { Line { place: :main, memory: Memory.blank() } }

pub fn Line.is_over(self) -> Bool { @place.kind is not :menu }

// Returns the line after a button is pressed. One that isn't an option changes nothing.
pub fn Line.after(self, button: Button) -> Line {
  option = bank.script_at(@place).option_for(button) else return self
  transfer = option.transfer(@memory)
  Line { place: transfer.to, memory: @memory.changed(transfer.learns, transfer.forgets) }
}

// Where these buttons lead from the start of a call. It depends on nothing else, so anything that's
// proved equal to it is the same on every call.
pub spec fn destination(buttons: [Button]) -> Line {
  last = buttons.last() else return Line.answered()
  destination(buttons[..buttons.size - 1]).after(last)
}

pub fn dial(buttons: [Button]) -> Line {
  claim result == destination(buttons)

  var line = Line.answered()
  for at, button in buttons {
    invariant line == destination(buttons[..at])

    line = line.after(button)
  }

  line
}
