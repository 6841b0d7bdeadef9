// When the game is saved, and what the player is told if it can't be.
import io
import extra/term_ui as ui
import ./app { App }
import ./game { Game, Progress }
import ./save_file { SaveFile }
import ./saving

const save_delay = 250ms

// `saved` is how far the game in the file has got.
pub type Saver { file: SaveFile, saved: Progress }

pub fn Saver.new(take file: SaveFile, loaded: Game) -> Saver {
  Saver { file, saved: loaded.progress() }
}

// It doesn't look at the file, so what's been saved stays saved, whatever then happens to that.
pub fn Saver.has_saved(self, game: Game) -> Bool { @saved == game.progress() }

pub fn Saver.save_changes(edit self, game: Game) {
  if @has_saved(game) { return }
  @file.write(saving.encode(game).into_bytes())
  @saved = game.progress()
}

pub fn why_unsaved(failure: io.Error) -> LogLine {
  if failure.reason is not :changed { return "{failure}" }
  "the file has changed, so it's been left alone: {failure.path}"
}

// Play goes on after a failure, with a warning, and the save is tried again.
pub fn save_or_warn(edit app: App, edit saver: Saver) {
  app.warning = none
  saver.save_changes(app.game) catch e { app.warning = "Not saved: {why_unsaved(e)}" }
}

// This is part of the view. It saves soon after each change.
pub fn keep_up(edit app: App, edit saver: Saver) {
  if not saver.has_saved(app.game) and ui.every("save", save_delay) {
    save_or_warn(edit app, edit saver)
  }

  // The timer doesn't run while the game is suspended. The key is passed on, to suspend it.
  ui.intercept_keys(event => {
    if event is :key(:char('z'), :ctrl) { save_or_warn(edit app, edit saver) }
    false
  })
}
