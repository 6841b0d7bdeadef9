import ./spelling { buttons_of }

fn call_after(dialled: Str) -> Call {
  var call = Call.new(:pen)
  for button in buttons_of(dialled) { call.press(button) }
  call
}

test "a call begins with the main menu being read out" {
  heard = call_after("").heard()
  expect heard.step is none and heard.recording.speech.starts_with("Thank you for calling")
  expect heard.recording.prompts[0]
    == switchboard.Prompt { button: :one, label: "for everyday banking" }
}

test "a diversion has its own remark" {
  expect call_after("132").heard().step?.remark == "Connecting you now! But first, and only once:"
  expect call_after("21332").heard().step?.remark == "It's ringing. It's actually ringing."
}

test "an aside is heard only if its fact is known" {
  expect call_after("2").heard().asides == []
  expect call_after("21*").heard().asides == ["Welcome back, warm lead."]
}

test "a button that isn't an option is refused, and still counts" {
  call = call_after("27")
  expect call.heard().step?.remark == "That option has sold out."
  expect call.place() == :sales and call.buttons.size == 2
}

test "buttons after the end of a call don't count" {
  call = call_after("2133211")
  expect call.is_success() and call.buttons.size == 5
}

test "a dead end is over, but isn't a success" {
  call = call_after("211")
  expect call.is_over() and not call.is_success()
}

test "Hugh says which departments have a claim" {
  expect call_after("0").heard().asides == []
  expect call_after("143" + "2311" + "0").heard().asides
    == ["Sales has a claim on your business.", "Legacy Systems has a claim on your telephone."]
}

test "taking back a button leaves the call as it was before, whatever the button did" {
  // An offer that's remembered, a button that isn't an option, a step back, a reset and a dead end.
  dialled = each("132", "27", "21*", "1439*", "211")
  var call = call_after(dialled), earlier = call_after(dialled[..dialled.size - 1])
  call.undo()
  expect call.buttons == earlier.buttons and call.heard() == earlier.heard() and not call.is_over()

  next = each(Button.all)
  call.press(next)
  earlier.press(next)
  expect call.line() == earlier.line() and call.heard() == earlier.heard()
}

test "buttons can be taken back as far as the start of the call" {
  var call = call_after("412")
  for _ in 0..4 { call.undo() }
  expect call.line() == Line.answered() and call.heard() == switchboard.greeting()
  expect call.keystrokes == [:press(:four), :press(:one), :press(:two), :undo, :undo, :undo]
}

test "the wrong clerk can be taken back, but not the right one" {
  var right = call_after("21332"), wrong = call_after("31233312")
  right.undo()
  wrong.undo()
  expect right == call_after("21332") and wrong.buttons == call_after("3123331").buttons
}
