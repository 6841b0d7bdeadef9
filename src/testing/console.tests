// The bytes that a terminal sends for its keys, and how to read the text on its screen.

pub const up = "\x1b[A"
pub const down = "\x1b[B"
pub const page_up = "\x1b[5~"
pub const page_down = "\x1b[6~"
pub const end = "\x1b[F"
pub const alt_left = "\x1b[1;3D"
pub const shift_tab = "\x1b[Z"
pub const backspace = "\x7f"
pub const ctrl_c = "\x03"
pub const ctrl_h = "\x08"
pub const ctrl_z = "\x1a"
pub const escape = "\x1b"

// Esc in the kitty keyboard protocol. Unlike `escape`, it isn't Alt with the key that follows.
pub const kitty_escape = "\x1b[27u"

pub fn alt(key: Str) -> Text { escape + key }

// Presses and releases the mouse's button. The top left cell is (0, 0).
pub fn click(column: Int, row: Int) -> Text {
  cell = "{column + 1};{row + 1}"
  "\x1b[<0;{cell}M\x1b[<0;{cell}m"
}

// Returns the words of a row or a screen, with one space between each and no panel's sides.
pub fn tidy(text: Str) -> Text { text.replace("│", " ").words().list().join(" ") }

// Returns the words of the first row that has this text.
pub fn row_with(screen: Str, text: Str) -> Text {
  tidy(screen.lines().first_where(row => row.contains(text)) else panic("no {text} in {screen}"))
}
