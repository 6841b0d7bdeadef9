// What the player does during a call, including the buttons that they then take back.
import ./keypad { Button }

pub type Keystroke = press(Button) | undo

// The buttons that haven't been taken back.
pub spec fn remaining(keystrokes: [Keystroke]) -> [Button] {
  last = keystrokes.last() else return []
  before = remaining(keystrokes[..keystrokes.size - 1])
  match last {
    :press(button) => before + [button]
    :undo => before[..max(before.size - 1, 0)]
  }
}

// At some moment, just these buttons stood on the display.
pub spec fn has_dialled(keystrokes: [Keystroke], route: [Button]) -> Bool {
  route == remaining(keystrokes)
    or (keystrokes.size > 0 and has_dialled(keystrokes[..keystrokes.size - 1], route))
}
