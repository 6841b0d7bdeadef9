// Routes a call. Nothing here depends on the errand, the time or any earlier call.
import ./bank
import ./keypad { Button }
import ./memory { Fact, Memory }
import ./places { Place }
import ./script { Transfer, scripted_transfer }

// All there is to know about a call in progress.
pub type Line { pub readonly place: Place, memory: Memory }

pub fn Line.answered() -> Line {
  claim result.place == :main and every fact: Fact { not result.memory.has(fact) }

  Line { place: :main, memory: Memory.blank() }
}

pub fn Line.is_over(self) -> Bool { @place.kind is not :menu }

// What the script says that this button does, or none if it isn't an option.
spec fn scripted(line: Line, button: Button) -> Transfer? {
  options = bank.script_at(line.place).options
  at = try options.find_where(option => option.button == button)
  scripted_transfer(options[at], line.memory)
}

// Returns the line after a button is pressed. One that isn't an option changes nothing.
pub fn Line.after(self, button: Button) -> Line {
  claim if scripted(self, button) is none { result == self }
  claim if scripted(self, button) is some(transfer) {
    result.place == transfer.to and every fact: Fact {
      result.memory.has(fact)
        == (transfer.learns.has(fact) or (@memory.has(fact) and not transfer.forgets.has(fact)))
    }
  }

  option = bank.script_at(@place).option_for(button) else return self
  transfer = option.transfer(@memory)
  Line { place: transfer.to, memory: @memory.changed(transfer.learns, transfer.forgets) }
}

// Where these buttons lead from the start of a call. It depends on nothing else, so anything that's
// proved equal to it is the same on every call.
pub spec fn destination(buttons: [Button]) -> Line {
  last = buttons.last() else return Line.answered()
  destination(buttons[..buttons.size - 1]).after(last)
}

// Once a call is over, no more buttons take it anywhere.
pub proof fn stays_over(buttons: [Button], count: Int) {
  require 0 <= count <= buttons.size and destination(buttons[..count]).place.kind != :menu
  claim destination(buttons) == destination(buttons[..count])

  if count < buttons.size {
    stays_over(buttons[..buttons.size - 1], count)
    bank.only_menus_have_options(destination(buttons[..count]).place)
  }
}

pub fn dial(buttons: [Button]) -> Line {
  claim result == destination(buttons)

  var line = Line.answered()
  for at, button in buttons {
    invariant line == destination(buttons[..at])

    line = line.after(button)
  }

  line
}

// An option as it's read out, which doesn't say where it leads.
pub data Prompt { button: Button, label: Text }

// The part of what's said in a place that's the same for every caller.
pub data Recording { place: Place, speech: Text, prompts: List<Prompt> }

// A button that was pressed, and what the system said on the way to wherever it led.
pub data Step { from: Place, button: Button, remark: Text }

// All that the caller hears at one time. There's no step at the start of a call.
pub data Heard { step: Step?, recording: Recording, asides: List<Text> }

// The recording has the script's speech, and just those of its options that have a label.
pub spec fn is_as_written(recording: Recording) -> Bool {
  written = bank.script_at(recording.place)
  recording.speech == written.speech and every prompt: Prompt {
    recording.prompts.has(prompt) == any option in written.options {
      option.button == prompt.button and option.label == prompt.label
    }
  }
}

// The script for where the line is has this aside, about a fact that the system knows.
pub spec fn is_added(line: Line, text: Text) -> Bool {
  any aside in bank.script_at(line.place).asides {
    aside.text == text and line.memory.has(aside.fact)
  }
}

// The step is a press of this button on this line, with the script's remark or else the refusal.
pub spec fn is_step_from(line: Line, button: Button, step: Step) -> Bool {
  step.from == line.place and step.button == button and match scripted(line, button) {
    some(transfer) => step.remark == transfer.remark
    none => step.remark == line.place.department.refusal
  }
}

// What's heard on reaching this line is all that its script has for the caller, and nothing more.
spec fn is_said_on(line: Line, heard: Heard) -> Bool {
  heard.recording.place == line.place
    and is_as_written(heard.recording)
    and every text: Text { heard.asides.has(text) == is_added(line, text) }
}

fn Line.listen(self, step: Step?) -> Heard {
  claim result.step == step and is_said_on(self, result)

  script = bank.script_at(@place)
  prompts = script.options.filter_map(option => {
    some(Prompt { button: option.button, label: try option.label })
  })

  Heard {
    step,
    recording: Recording { place: @place, speech: script.speech, prompts },
    asides: script.asides.filter(aside => @memory.has(aside.fact)).map(aside => aside.text),
  }
}

pub fn greeting() -> Heard {
  claim result.step is none and is_said_on(Line.answered(), result)

  Line.answered().listen(none)
}

// Returns what a caller on this line hears if they press the button.
pub fn Line.reply_to(self, button: Button) -> Heard {
  claim result.step is some(step) and is_step_from(self, button, step)
  claim is_said_on(@after(button), result)

  remark: Text = if bank.script_at(@place).option_for(button) is some(option) {
    option.transfer(@memory).remark
  } else {
    @place.department.refusal
  }

  @after(button).listen(Step { from: @place, button, remark })
}

// What's heard just after these buttons, from the start of a call.
pub spec fn heard_after(buttons: [Button]) -> Heard {
  last = buttons.last() else return greeting()
  destination(buttons[..buttons.size - 1]).reply_to(last)
}
