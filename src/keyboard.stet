// Two Alt keys that the widgets would misread, since a terminal sends Alt as an Esc.
import screen_io { ScreenIo }

// Wraps the terminal, and passes on those keys in a form that the widgets know.
pub data Keyboard {}

pub Keyboard is ScreenIo {
  forward size, palette, is_full_screen, hold, release, draw, write, wait_for_resize, suspend

  fn read(self, max_bytes: Size) -> ScreenIo.read {
    match ScreenIo.read(max_bytes) {
      :bytes(typed) => :bytes(respell(typed))
      other => other
    }
  }
}

fn respell(typed: [u8]) -> List<u8> {
  // Some terminals send Backspace as Ctrl-H.
  keys = typed.replace("\x1b\x08", "\x1b\x7f")

  // Alt-Esc would be read as two Escs, which close the notebook and then hang up.
  if keys.strip_suffix("\x1b\x1b") is some(earlier) { return concat([earlier, "\x1b[27;3u"]) }
  keys
}
