// The notebook: a search box, the pages that match, and the selected page.
import unicode
import extra/term_ui as ui
import extra/tui { Run, Style }
import ../app { Reading }
import ../keypad { Button }
import ../notebook { Notebook, Outcome, Page }
import ../switchboard { Prompt }
import ./styles

const index_width = 25
const rows_per_scroll = 8

// Returns the selected entry's route if the player has just asked to ring back.
pub fn show(book: Notebook, edit reading: Reading) -> List<Button>? {
  ui.row(gap: 1, () => {
    ui.label("Notebook", style: styles.strong)
    _ = ui.text_input(
      "search",
      edit reading.query,
      placeholder: "type to search, ↑ ↓ to turn pages",
    )
  })

  if ui.has_changed("query", reading.query) { reading.selected = 0 }

  pages = book.search(reading.query)
  if pages.is_empty() {
    ui.panel("", height: :fill, padding: (1, 0), () => {
      ui.text(
        if book.notes.is_empty() {
          "It's blank. Ring the bank."
        } else {
          "You haven't heard anything like that."
        }
      )
    })
  } else {
    ui.with_size((_, rows) => spread(pages, edit reading, rows))
  }

  // An overlay gets Enter before the search box does, and so it's listed in the help line.
  var route: List<Button>? = none
  ui.overlay(:top_left, () => {
    if ui.is_pressed(:enter, help: "ring back") { route = pages.get(reading.selected)?.route }
  })

  route
}

// The list of pages, beside the one that's selected.
fn spread(pages: [Page], edit reading: Reading, rows: Size) {
  // A step is never more than the rows inside the page's border, or some would be skipped.
  step = (rows - 2).clamp(1, rows_per_scroll)

  // These come before the list, which would otherwise take the same keys.
  if ui.is_pressed(:page_down, help: "read on") { ui.scroll_by("page", step) }
  if ui.is_pressed(:page_up, help: "read back") { ui.scroll_by("page", -step) }

  ui.row(() => {
    ui.panel(pages.size.with_noun("page", "pages"), width: :fixed(index_width), () => {
      reading.selected = ui.list("pages", pages.size, reading.selected, takes_focus: false, at => {
        place = pages[at].recording.place
        ui.styled_text(
          [
            Run { text: "▌", style: styles.of_department(place.department) },
            Run { text: place.title },
          ],
          wraps: false,
        )
      })
    })

    page = pages[reading.selected]
    if ui.has_changed("place", page.recording.place.name) { ui.scroll_to("page", 0) }
    sheet(page, reading.query)
  })
}

fn sheet(page: Page, query: Str) {
  place = page.recording.place
  title = place.heading()
  border_style = styles.of_department(place.department)
  ui.panel(title, width: :fill, padding: (1, 0), border_style: border_style, () => {
    ui.scroll("page", takes_focus: false, () => ui.column(gap: 1, () => {
      write([Run { text: page.recording.speech }, route_note(page.route)], query)
      for aside in page.asides {
        write([Run { text: "It added: {aside.text}" }, route_note(aside.route)], query)
      }

      ui.column(() => {
        for button in Button.all { button_notes(page, button, query) }
        for remark, duds in page.outcomes
            .filter(outcome => is_dud(page, outcome))
            .group_by(dud => dud.remark) {
          buttons = duds.map(dud => "{dud.button.symbol}").sorted().join(" ")
          write(
            [Run { text: "{buttons} did nothing. " }, Run { text: remark, style: styles.remark }],
            query,
          )
        }
      })
    }))
  })
}

fn prompt_for(page: Page, button: Button) -> read Prompt? {
  page.recording.prompts.first_where(prompt => prompt.button == button)
}

fn is_dud(page: Page, outcome: Outcome) -> Bool {
  outcome.to == page.recording.place and prompt_for(page, outcome.button) is none
}

// A button that wasn't read out is listed only once it's led somewhere.
fn button_notes(page: Page, button: Button, query: Str) {
  prompt = prompt_for(page, button)
  outcomes = page.outcomes.filter(outcome => outcome.button == button and not is_dud(page, outcome))
  if prompt is none and outcomes.is_empty() { return }

  heading = [
    Run { text: "{button.symbol} ", style: styles.of_department(page.recording.place.department) },
    Run { text: prompt?.label else "(not read out)" },
    Run { text: if outcomes.is_empty() { " (not tried)" } else { "" }, style: styles.faint },
  ]
  write(heading, query)
  for outcome in outcomes {
    runs = [
      Run { text: outcome.to.title, style: styles.strong },
      route_note(outcome.route),
      Run { text: " {outcome.remark}".trim_end(), style: styles.remark },
    ]
    ui.row(() => {
      ui.label("  → ")
      ui.column(width: :fill, () => write(runs, query))
    })
  }
}

// Says what to dial, from the start of a call, to hear the same thing again.
fn route_note(route: [Button]) -> Run {
  text: Text = if route.is_empty() { "" } else { " [dial {keypad.spell(route)}]" }
  Run { text, style: styles.route }
}

// Draws a paragraph, and marks the words that the query found.
fn write(runs: [Run], query: Str) {
  wanted = unicode.lower(query)
  var marked = List<Run>()
  for run in runs {
    for at, word in run.text.split(' ').list() {
      if at > 0 { marked.push(Run { text: " " }) }
      is_found = wanted.words().any(part => unicode.lower(word).contains(part))
      marked.push(Run { text: word, style: Style { ..run.style, reverse: is_found } })
    }
  }

  ui.styled_text(marked)
}
