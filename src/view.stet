// Chooses the screen. This runs again after every key, so state changes only inside a handler.
import extra/term_ui as ui
import ./app { App }
import ./screens/call_screen
import ./screens/errand_screen

pub fn show(edit app: App) {
  ui.column(height: :fill, padding: (1, 0), () => {
    match app.screen {
      :errands => errand_screen.show(edit app)
      :call => call_screen.show(edit app)
    }

    if ui.is_pressed(:char('q'), help: "quit") { ui.quit() }
    ui.key_help()
  })
}
