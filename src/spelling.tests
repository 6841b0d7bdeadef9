import ./keypad { Button }
import ./keystrokes { Keystroke }

// Reads buttons that a test has written out, such as "13*2".
pub fn buttons_of(text: Str) -> List<Button> {
  parse<Button>(text) else panic("{text} isn't buttons")
}

expect spell<Button>([:one, :star, :zero]) == "1*0"
expect parse<Button>("1#") is none
expect spell<Keystroke>([:press(:one), :undo, :press(:star)]) == "1u*"
expect parse<Keystroke>("1U") is none

test "buttons that are spelled read back" (buttons: List<Button>) {
  expect parse<Button>(spell(buttons)) == buttons
}

test "keystrokes that are spelled read back" (keystrokes: List<Keystroke>) {
  expect parse<Keystroke>(spell(keystrokes)) == keystrokes
}
