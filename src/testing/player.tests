// Types at the whole view and reads it back, with no terminal and no save.
import extra/term_ui as ui
import extra/tui { Frame }
import ../app { App }
import ../game { Game }
import ../view
import ./console { click, tidy }

pub data Player { app: App, session: ui.Session }

pub fn Player.new(take game: Game = Game.new(), size: (Int, Int) = (80, 24)) -> Player {
  Player { app: App.new(game), session: ui.Session.new(size) }
}

// Types the keys, and returns what's then drawn.
pub fn Player.frame_after(edit self, keys: Str) -> Frame {
  @session.send_keys(keys)
  @session.render((edit provider) => with ui.View = edit provider { _ = view.show(edit @app) })
}

// Types the keys, and returns the words of each row that isn't blank.
pub fn Player.after(edit self, keys: Str) -> List<Text> {
  rows = @frame_after(keys).text().replace("─", "").lines().map(row => tidy(row))
  rows.filter(row => not row.is_empty())
}

// Clicks on the first place that has this text, and returns the rows as `after` does.
pub fn Player.click_on(edit self, text: Str) -> List<Text> {
  screen = @frame_after("").text()
  for row, line in screen.lines() {
    if line.cut_text(text) is (before, some(_)) { return @after(click(before.char_count(), row)) }
  }

  panic("no {text} in {screen}")
}
