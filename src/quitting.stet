// What q does, and the question that it asks if some calls can't be saved. The question ends with a
// second q, with Esc, or by itself once the save catches up.
import extra/term_ui as ui
import ./app { App }
import ./autosave { Saver }
import ./save_file { SaveFile }

fn is_asking(app: App) -> Bool { app.front == :quit_question }

// Once the player has been asked, the last try at saving is the one in main's `run`.
pub fn quit_or_ask(edit app: App, edit saver: Saver) {
  claim before ui.quit() {
    (old app).front == :quit_question
      or (old saver).has_saved(old app.game)
      or SaveFile.write returned _
  }

  if is_asking(app) { return ui.quit() }

  autosave.save_or_warn(edit app, edit saver)
  if saver.has_saved(app.game) { ui.quit() } else { app.front = :quit_question }
}

// Returns true if the player has just pressed q again.
pub fn show_question(edit app: App) -> Bool {
  var is_confirmed = false
  ui.dialog("quit", "Quit without saving?", width: :at_most(64), gap: 1, () => {
    ui.text("Quitting will lose calls that haven't been saved.")
    is_confirmed = ui.is_pressed(:char('q'), help: "quit anyway")
    if ui.is_pressed(:escape, help: "keep playing") { app.escape() }
    ui.key_help()
  })

  is_confirmed
}

// The time is noted for escape_key.stet, since an Esc may already be on its way as an answer.
pub fn withdraw_question_if_saved(edit app: App, saver: Saver) {
  if is_asking(app) and saver.has_saved(app.game) {
    app.front = none
    app.question_withdrawn_at = Clock.monotonic()
  }
}
