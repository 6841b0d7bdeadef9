// The buttons on the caller's telephone.

pub table Button | symbol: Char {
  one            | '1'
  two            | '2'
  three          | '3'
  four           | '4'
  five           | '5'
  six            | '6'
  seven          | '7'
  eight          | '8'
  nine           | '9'
  zero           | '0'
  star           | '*'
}

pub spec fn spells(text: Str, buttons: [Button]) -> Bool {
  text.size == buttons.size and every at, button in buttons { Int(text[at]) == Int(button.symbol) }
}

// Writes buttons as they'd be dialled, such as "13*2".
pub fn spell(buttons: [Button]) -> Text {
  claim spells(result, buttons)

  var text = ""
  for button in buttons { text.push_char(button.symbol) }

  text
}

// Undoes `spell`. Returns none if the text has a symbol that isn't on the keypad.
pub fn parse(text: Str) -> List<Button>? {
  claim if result is some(buttons) { spells(text, buttons) }
  claim every buttons: [Button] {
    if spells(text, buttons) { result == buttons }
  }

  var buttons = List<Button>()
  for byte in text.bytes {
    buttons.push(try Button.all.first_where(button => button.symbol == Char(byte)))
  }

  buttons
}

expect spell([:one, :star, :zero]) == "1*0"
expect parse("1#") is none

test "what's spelled reads back" (buttons: List<Button>) { expect parse(spell(buttons)) == buttons }
