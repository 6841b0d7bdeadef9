// Chooses the screen. This runs again after every key, so state changes only inside a handler.
import extra/term_ui as ui
import ./app { App }
import ./escape_key
import ./hints
import ./quitting
import ./screens/call_screen
import ./screens/errand_screen
import ./screens/notebook_screen

// Returns true if the player has just pressed q to quit.
pub fn show(edit app: App) -> Bool {
  escape_key.intercept(edit app)

  var wants_to_quit = false
  ui.column(height: :fill, padding: (1, 0), () => {
    if edit app.front is some(:notebook(reading)) {
      if notebook_screen.show(app.game, edit reading) is some(route) { app.ring_back(route) }

      if ui.is_pressed(:escape, help: "close") { app.escape() }
    } else {
      match app.screen {
        :errands => errand_screen.show(edit app)
        :call => call_screen.show(edit app)
      }

      if ui.is_pressed(:char('n'), help: "notebook") { app.open_notebook() }
      if ui.is_pressed(:char('h'), help: "hint") { app.front = :hints(1) }
      if ui.is_pressed(:char('q'), help: "quit") { wants_to_quit = true }
    }

    if app.warning is some(warning) { ui.text(warning, style: ui.theme().error) }

    // A dialog has a help line of its own.
    if app.front is some(:hints(_) | :quit_question) { ui.label("") } else { ui.key_help() }
  })

  match app.front {
    some(:hints(shown)) => neighbour(edit app, shown)
    some(:quit_question) => if quitting.show_question(edit app) { wants_to_quit = true }
    some(:notebook(_)) | none => {}
  }

  wants_to_quit
}

fn neighbour(edit app: App, shown: Size) {
  advice = hints.about(app.errand)
  ui.dialog("hints", "Your neighbour, who once got through", width: :at_most(64), gap: 1, () => {
    for hint in advice[..shown] { ui.text("\"{hint}\"") }
    if shown < advice.size and ui.is_pressed(:char('h'), help: "go on") {
      app.front = :hints(shown + 1)
    }

    if ui.is_pressed(:escape, help: "thank her") { app.escape() }
    ui.key_help()
  })
}
