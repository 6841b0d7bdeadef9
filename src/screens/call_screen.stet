// A call: what the bank is saying, and what's been dialled.
import extra/term_ui as ui
import extra/tui { Run }
import ../app { App }
import ../call { Call }
import ../game { Game }
import ../keypad { Button }
import ../notebook { Notebook }
import ../spelling { spell }
import ../switchboard { Recording }
import ./styles

pub fn show(edit app: App) {
  call = app.latest_call()
  ui.row(() => {
    ui.label(call.errand.title, style: styles.strong, width: :fill)
    ui.label("call {app.game.calls_about(call.errand)}", style: styles.faint)
  })

  earpiece(call, app.game, app.par())
  display(call, app.par())

  if not call.is_over() {
    for button in Button.all {
      // The help line puts the key before its text, so this one stands for all the digits.
      help: Str = if button is :zero { "to 9 dial" } else { "" }
      if ui.is_pressed(:char(button.symbol), help: help) { app.game.press(button) }
    }

    // Some terminals send Backspace as Ctrl-H.
    if ui.is_pressed(:backspace) or ui.is_pressed(:char('h'), mods: :ctrl) { app.game.press(:star) }
  } else if call.is_success() {
    if ui.is_pressed(:enter, help: "carry on") { app.hang_up() }
  } else if ui.is_pressed(:enter) {
    app.ring()
  }

  if app.latest_call().can_undo() and ui.is_pressed(:char('u'), help: "undo") { app.game.undo() }
  if ui.is_pressed(:char('r'), help: "redial") { app.ring() }
  if ui.is_pressed(:escape, help: "hang up") { app.escape() }
}

fn earpiece(call: Call, game: Game, par: Size) {
  heard = call.heard()
  place = heard.recording.place
  title = place.heading()
  ui.panel(title, padding: (1, 0), border_style: styles.of_department(place.department), () => {
    // A new name for each call and keystroke, so each reply starts at its top on a small screen.
    ui.scroll("reply {game.progress()}", takes_focus: false, () => ui.column(gap: 1, () => {
      if heard.step is some(step) and not step.remark.is_empty() {
        ui.text(step.remark, style: styles.remark)
      }

      ui.text(([heard.recording.speech] + heard.asides).join(" "))
      match place.kind {
        :menu => prompts(heard.recording, game.notebook)
        :clerk if call.is_success() => victory(call, par)
        :clerk =>
          line_dead("You explain. {place.title} is ever so sorry, but it's somebody else's job.")
        :dead_end => line_dead("Click.")
      }
    }))
  })
}

// Beside each option is where the notebook says that it has led before.
fn prompts(recording: Recording, book: Notebook) {
  ui.column(
    () => for prompt in recording.prompts {
      ui.row(gap: 1, () => {
        button = Run {
          text: " {prompt.button.symbol} ",
          style: styles.of_department(recording.place.department),
        }

        ui.styled_text([button, Run { text: " {prompt.label}" }], width: :fill)
        match book.destinations(recording.place, prompt.button) {
          [] => {}
          [only] => ui.label("→ {only.title}", style: styles.faint)
          several => ui.label("→ {several.size} different places", style: styles.remark)
        }
      })
    }
  )
}

// The telephone's display, which shows as many of the latest buttons as fit.
fn display(call: Call, par: Size) {
  ui.row(gap: 1, () => {
    ui.label("Dialled", style: styles.faint)
    ui.with_size(height: :fixed(1), (columns, _) => {
      ui.label(spell(call.buttons.last_items(columns)), style: styles.strong)
    })

    ui.label("{call.buttons.size.with_noun("key", "keys")}, par {par}", style: styles.faint)
  })
}

fn victory(call: Call, par: Size) {
  ui.text(call.errand.ending())
  over = call.buttons.size - par
  verdict: Text = if over == 0 {
    "That's par. It can't be done in fewer."
  } else {
    "That's {over} over par."
  }

  ui.text("You reached a human being in {call.buttons.size} keys. {verdict}", style: styles.success)
}

fn line_dead(how: Str) {
  ui.text("{how} The line is dead. Press r to redial.", style: styles.remark)
}
