// What the player does during a call, including the buttons that they then take back.
import ./keypad { Button }
import ./spelling { Spelled }

pub type Keystroke = press(Button) | undo

pub Keystroke is Spelled {
  fn symbol(self) -> Char {
    match self {
      :press(button) => button.symbol
      :undo => 'u'
    }
  }

  fn of_symbol(symbol: Char) -> Keystroke? {
    if symbol == 'u' { return Keystroke.undo }
    Keystroke.press(try Button.of_symbol(symbol))
  }
}

// The buttons that haven't been taken back.
pub spec fn remaining(keystrokes: [Keystroke]) -> [Button] {
  last = keystrokes.last() else return []
  before = remaining(keystrokes[..keystrokes.size - 1])
  match last {
    :press(button) => before + [button]
    :undo => before[..max(before.size - 1, 0)]
  }
}

// At some moment, just these buttons stood on the display.
pub spec fn has_dialled(keystrokes: [Keystroke], route: [Button]) -> Bool {
  route == remaining(keystrokes)
    or (keystrokes.size > 0 and has_dialled(keystrokes[..keystrokes.size - 1], route))
}

// A route is only ever reached a button at a time.
pub proof fn passes_through(keystrokes: [Keystroke], route: [Button], count: Int) {
  require has_dialled(keystrokes, route) and 0 <= count <= route.size
  claim has_dialled(keystrokes, route[..count])

  if count < route.size {
    earlier = keystrokes[..keystrokes.size - 1]
    passes_through(
      earlier,
      if has_dialled(earlier, route) { route } else { remaining(earlier) },
      count,
    )
  }
}
