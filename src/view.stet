// Chooses the screen. This runs again after every key, so state changes only inside a handler.
import extra/term_ui as ui
import ./app { App }
import ./hints
import ./screens/call_screen
import ./screens/errand_screen
import ./screens/notebook_screen

pub fn show(edit app: App) {
  ui.column(height: :fill, padding: (1, 0), () => {
    if edit app.reading is some(reading) {
      if notebook_screen.show(app.game, edit reading) is some(route) { app.ring_back(route) }

      if ui.is_pressed(:escape, help: "close") { app.reading = none }
    } else {
      match app.screen {
        :errands => errand_screen.show(edit app)
        :call => call_screen.show(edit app)
      }

      if ui.is_pressed(:char('n'), help: "notebook") { app.open_notebook() }
      if ui.is_pressed(:char('h'), help: "hint") { app.hints_shown = 1 }
      if ui.is_pressed(:char('q'), help: "quit") { ui.quit() }
    }

    if app.warning is some(warning) { ui.text(warning, style: ui.theme().error) }
    if app.hints_shown == 0 { ui.key_help() } else { ui.label("") }
  })

  if app.hints_shown > 0 { neighbour(edit app) }
}

fn neighbour(edit app: App) {
  ui.dialog("hints", "Your neighbour, who once got through", width: :at_most(64), gap: 1, () => {
    for hint in hints.about(app.errand)[..app.hints_shown] { ui.text("\"{hint}\"") }
    if app.has_more_hints() and ui.is_pressed(:char('h'), help: "go on") { app.hints_shown += 1 }
    if ui.is_pressed(:escape, help: "thank her") { app.hints_shown = 0 }
    ui.key_help()
  })
}
