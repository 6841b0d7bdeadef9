// The way of an Esc, from the terminal to the game. A terminal also sends Alt with a key as an Esc
// and then that key, so Alt is here too. There are four stages, and each feeds the next.
//
// 1. `Keyboard` respells the bytes of two Alt keys that the widgets would misread.
// 2. The widgets turn bytes into keys. They hold an Esc back for 50 ms. If another key comes in
//    that time, the two are Alt with that key, and otherwise it's a plain Esc.
// 3. `intercept` sees each key before any screen does. It splits Alt with a digit or * back into
//    two keys, and drops a plain Esc that's a late answer. No key is both, so the order of those
//    two doesn't matter.
// 4. Any other Esc goes to the screen or the dialog that's in front, which names it in its help
//    line and calls `App.escape`. Any other Alt key edits the search, or does nothing.
import screen_io { ScreenIo }
import extra/term_ui as ui
import ./app { App }
import ./keypad { Button }

// Alt-Esc as one key, in the kitty keyboard protocol: 27 is Esc, and 3 is Alt.
const alt_escape = "\x1b[27;3u"

// An Esc gets from the terminal to `intercept` within about this long.
const escape_lag = 100ms

// Wraps the terminal, and passes on its keys in a form that the widgets know.
pub data Keyboard {}

pub Keyboard is ScreenIo {
  forward size, palette, is_full_screen, hold, release, draw, write, wait_for_resize, suspend

  fn read(self, max_bytes: Size) -> ScreenIo.read {
    match ScreenIo.read(max_bytes) {
      :bytes(typed) => :bytes(respell(typed))
      other => other
    }
  }
}

fn respell(typed: [u8]) -> List<u8> {
  // This is Alt-Backspace, on a terminal that sends Backspace as Ctrl-H.
  keys = typed.replace("\x1b\x08", "\x1b\x7f")

  // Alt-Esc would be read as two Escs, which close the notebook and then hang up.
  if keys.strip_suffix("\x1b\x1b") is some(earlier) { return concat([earlier, alt_escape]) }
  keys
}

// This is part of the view.
pub fn intercept(edit app: App) {
  ui.intercept_keys(event => match event {
    :key(:char(symbol), :alt) => escape_and_dial(edit app, symbol)
    :key(:escape, :plain) => is_late_answer(app)
    else => false
  })
}

// Esc and a quick digit or * count as two keys. Returns false for any other symbol.
fn escape_and_dial(edit app: App, symbol: Char) -> Bool {
  button = Button.of_symbol(symbol) else return false
  app.escape()
  if app.screen is :call { app.game.press(button) }
  true
}

// An Esc that was pressed while the question about quitting was still showing mustn't hang up.
fn is_late_answer(app: App) -> Bool {
  app.question_withdrawn_at is some(time) and Clock.monotonic() - time < escape_lag
}
