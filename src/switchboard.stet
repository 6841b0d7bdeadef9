// Routes a call. Nothing here depends on the errand, the time or any earlier call.
import ./bank
import ./keypad { Button }
import ./memory { Memory }
import ./places { Place }

// All there is to know about a call in progress.
pub type Line { pub readonly place: Place, memory: Memory }

pub fn Line.answered() -> Line { Line { place: :main, memory: Memory.blank() } }

pub fn Line.is_over(self) -> Bool { @place.kind is not :menu }

// Returns the line after a button is pressed. One that isn't an option changes nothing.
pub fn Line.after(self, button: Button) -> Line {
  option = bank.script_at(@place).option_for(button) else return self
  transfer = option.transfer(@memory)
  Line { place: transfer.to, memory: @memory.changed(transfer.learns, transfer.forgets) }
}

// Where these buttons lead from the start of a call. It depends on nothing else, so anything that's
// proved equal to it is the same on every call.
pub spec fn destination(buttons: [Button]) -> Line {
  last = buttons.last() else return Line.answered()
  destination(buttons[..buttons.size - 1]).after(last)
}

pub fn dial(buttons: [Button]) -> Line {
  claim result == destination(buttons)

  var line = Line.answered()
  for at, button in buttons {
    invariant line == destination(buttons[..at])

    line = line.after(button)
  }

  line
}

// An option as it's read out, which doesn't say where it leads.
pub data Prompt { button: Button, label: Text }

// The part of what's said in a place that's the same for every caller.
pub data Recording { place: Place, speech: Text, prompts: List<Prompt> }

// A button that was pressed, and what the system said on the way to wherever it led.
pub data Step { from: Place, button: Button, remark: Text }

// All that the caller hears at one time. There's no step at the start of a call.
pub data Heard { step: Step?, recording: Recording, asides: List<Text> }

fn Line.listen(self, step: Step?) -> Heard {
  script = bank.script_at(@place)
  prompts = script.options.filter_map(option => {
    some(Prompt { button: option.button, label: try option.label })
  })

  Heard {
    step,
    recording: Recording { place: @place, speech: script.speech, prompts },
    asides: script.asides.filter(aside => @memory.has(aside.fact)).map(aside => aside.text),
  }
}

pub fn greeting() -> Heard { Line.answered().listen(none) }

// Returns what a caller on this line hears if they press the button.
pub fn Line.reply_to(self, button: Button) -> Heard {
  remark: Text = if bank.script_at(@place).option_for(button) is some(option) {
    option.transfer(@memory).remark
  } else {
    @place.department.refusal
  }

  @after(button).listen(Step { from: @place, button, remark })
}

// What's heard just after these buttons, from the start of a call.
pub spec fn heard_after(buttons: [Button]) -> Heard {
  last = buttons.last() else return greeting()
  destination(buttons[..buttons.size - 1]).reply_to(last)
}
