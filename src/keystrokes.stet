// What the player does during a call, including the buttons that they then take back.
import ./keypad { Button }

pub type Keystroke = press(Button) | undo

fn Keystroke.symbol(self) -> Char {
  match self {
    :press(button) => button.symbol
    :undo => 'u'
  }
}

fn of_symbol(symbol: Char) -> Keystroke? {
  if symbol == 'u' { return Keystroke.undo }
  Keystroke.press(try Button.all.first_where(button => button.symbol == symbol))
}

// The buttons that haven't been taken back.
pub spec fn remaining(keystrokes: [Keystroke]) -> [Button] {
  last = keystrokes.last() else return []
  before = remaining(keystrokes[..keystrokes.size - 1])
  match last {
    :press(button) => before + [button]
    :undo => before[..max(before.size - 1, 0)]
  }
}

// At some moment, just these buttons stood on the display.
pub spec fn has_dialled(keystrokes: [Keystroke], route: [Button]) -> Bool {
  route == remaining(keystrokes)
    or (keystrokes.size > 0 and has_dialled(keystrokes[..keystrokes.size - 1], route))
}

// A route is only ever reached a button at a time.
pub proof fn passes_through(keystrokes: [Keystroke], route: [Button], count: Int) {
  require has_dialled(keystrokes, route) and 0 <= count <= route.size
  claim has_dialled(keystrokes, route[..count])

  if count < route.size {
    earlier = keystrokes[..keystrokes.size - 1]
    passes_through(
      earlier,
      if has_dialled(earlier, route) { route } else { remaining(earlier) },
      count,
    )
  }
}

pub spec fn spells(text: Str, keystrokes: [Keystroke]) -> Bool {
  text.size == keystrokes.size
    and every at, keystroke in keystrokes { Int(text[at]) == Int(keystroke.symbol()) }
}

// Writes keystrokes as they'd be typed, such as "132u*".
pub fn spell(keystrokes: [Keystroke]) -> Text {
  claim spells(result, keystrokes)

  var text = ""
  for keystroke in keystrokes { text.push_char(keystroke.symbol()) }

  text
}

// Reads what `spell` wrote. Returns none if the text has any other symbol.
pub fn parse(text: Str) -> List<Keystroke>? {
  claim if result is some(keystrokes) { spells(text, keystrokes) }
  claim every keystrokes: [Keystroke] {
    if spells(text, keystrokes) { result == keystrokes }
  }

  var keystrokes = List<Keystroke>()
  for byte in text.bytes { keystrokes.push(try of_symbol(Char(byte))) }

  keystrokes
}

expect spell([:press(:one), :undo, :press(:star)]) == "1u*"
expect parse("1U") is none

test "what's spelled reads back" (keystrokes: List<Keystroke>) {
  expect parse(spell(keystrokes)) == keystrokes
}
