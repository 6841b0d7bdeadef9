// Chooses the screen. This runs again after every key, so state changes only inside a handler.
import extra/term_ui as ui
import ./app { App }
import ./screens/call_screen
import ./screens/errand_screen
import ./screens/notebook_screen

pub fn show(edit app: App) {
  ui.column(height: :fill, padding: (1, 0), () => {
    if edit app.reading is some(reading) {
      notebook_screen.show(app.game.notebook, edit reading)
      if ui.is_pressed(:escape, help: "close") { app.reading = none }
    } else {
      match app.screen {
        :errands => errand_screen.show(edit app)
        :call => call_screen.show(edit app)
      }

      if ui.is_pressed(:char('n'), help: "notebook") { app.open_notebook() }
      if ui.is_pressed(:char('q'), help: "quit") { ui.quit() }
    }

    if app.warning is some(warning) { ui.label(warning, style: ui.theme().error) }
    ui.key_help()
  })
}
