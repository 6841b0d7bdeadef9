// The first screen: the list of errands, with the player's scores.
import extra/term_ui as ui
import ../app { App }
import ../errands { Errand }
import ./styles

const banner: List<Text> = [
  " ▄▄▀▀▀▀▀▀▄▄   R E A C H   A   H U M A N   B E I N G",
  " ▀▀ ▄██▄ ▀▀   Ring Tarry & Linger, and find the one clerk who can help.",
  "  ▄██▄▄██▄    The menus remember what you tell them, until you hang up.",
  "  ▀▀▀▀▀▀▀▀    Your notebook remembers for good.",
]

const columns = [
  ui.TableColumn { title: "Errand" },
  ui.TableColumn { title: "Calls", width: :fixed(6), align: :right },
  ui.TableColumn { title: "Par", width: :fixed(4), align: :right },
  ui.TableColumn { title: "Best", width: :fixed(5), align: :right },
  ui.TableColumn { title: "", width: :fixed(9) },
]

// On a screen with fewer rows than this, the banner would crowd out the errands.
const rows_for_banner = 20

pub fn show(edit app: App) {
  ui.with_size((_, rows) => {
    if rows >= rows_for_banner {
      ui.column(
        padding: (0, 1),
        () => for row, line in banner {
          ui.label(line, style: if row == 0 { styles.strong } else { styles.plain })
        },
      )
    }

    errand_list(edit app)
    ui.column(height: :fixed(3), padding: (2, 0), () => ui.text(app.errand.story()))
  })

  if ui.is_pressed(:enter, help: "ring the bank") { app.ring() }
}

fn errand_list(edit app: App) {
  done = Errand.all.count(errand => app.game.best(errand) is not none)
  ui.panel("Things to do: {done} of {Errand.all.size} done", padding: (1, 0), () => {
    selected = ui.table_list(
      "errands",
      columns,
      Errand.all.size,
      Int(app.errand),
      (row, column) => { cell(app, Errand.all[row], column) },
    )
    app.errand = Errand.all[selected]
  })
}

fn cell(app: App, errand: Errand, column: Size) {
  par = errands.pars.of_errand(errand)
  match (column, app.game.best(errand)) {
    (0, _) => ui.label(errand.title)
    (1, _) => ui.label("{app.game.calls_about(errand)}", align: :right)
    (2, _) => ui.label("{par}", align: :right)
    (3, some(best)) => ui.label("{best}", align: :right)
    (_, some(best)) =>
      ui.label(if best == par { " ★ at par" } else { " ✓ done" }, style: styles.success)
    (_, none) => ui.label("")
  }
}
