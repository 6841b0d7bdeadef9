// The notebook: its parts, a search box, the entries that match, and the selected entry.
import unicode
import extra/term_ui as ui
import extra/tui { Run, Style }
import ../app { Reading }
import ../game { Game }
import ../keypad { Button }
import ../loose_ends { LooseEnd }
import ../notebook { Outcome, Page }
import ../oddities { Oddity }
import ../parts { Part }
import ../places { Place }
import ../spelling { spell }
import ./styles

const rows_per_scroll = 8

// At 80 columns, each leaves room beside it for the longest heading.
table index_width(part: Part) -> Size {
  :pages      => 25
  :loose_ends => 38
  :oddities   => 38
}

// Why a part is empty, once there's been a call. `has_entries` is true if the search hid them all.
table why_empty(part: Part, has_entries: Bool) -> Str {
  :pages      | _     => "You haven't heard anything like that."
  :loose_ends | true  => "No loose end matches your search."
  :loose_ends | false => "You've pressed every option that's been read out to you."
  :oddities   | true  => "No oddity matches your search."
  :oddities   | false => "No key has led you from one menu to two different places, yet."
}

// Returns the selected entry's route if the player has just asked to ring back.
pub fn show(game: Game, edit reading: Reading) -> List<Button>? {
  header(edit reading)

  part = copy reading.part
  entries = part.entries(game, reading.query)
  count = entries.size.with_noun(part.singular, part.title.lower_ascii())
  if entries.is_empty() {
    ui.panel(count, height: :fill, padding: (1, 0), () => {
      ui.text(
        if game.calls.is_empty() {
          "It's blank. Ring the bank."
        } else {
          why_empty(part, not part.entries(game, "").is_empty())
        }
      )
    })
  } else {
    ui.with_size((_, rows) => spread(count, entries, edit reading, rows))
  }

  // An overlay gets Enter before the search box does, and so it's listed in the help line.
  var route: List<Button>? = none
  ui.overlay(:top_left, () => {
    if ui.is_pressed(:enter, help: "ring back") { route = entries.get(reading.selected)?.route() }
  })

  route
}

// The parts and the search box. A change to either selects the first entry.
fn header(edit reading: Reading) {
  if ui.is_pressed(:tab, help: "switch") { reading.part = reading.part.turned(1) }
  if ui.is_pressed(:tab, mods: :shift) { reading.part = reading.part.turned(-1) }

  ui.row(gap: 1, () => {
    ui.label("Notebook", style: styles.strong)
    ui.row(width: :fill, () => {
      var at: Size = Int(reading.part)
      ui.tabs("parts", Part.all.map(part => part.title), edit at, takes_focus: false)
      reading.part = Part.all[at]
    })

    _ = ui.text_input(
      "search",
      edit reading.query,
      placeholder: "type to search, ↑ ↓ to turn pages",
    )
  })

  if ui.has_changed("list", "{reading.part} {reading.query}") { reading.selected = 0 }
}

// The list of entries, beside the one that's selected.
fn spread(title: Str, entries: [parts.Entry], edit reading: Reading, rows: Size) {
  // A step is never more than the rows inside the page's border, or some would be skipped.
  step = (rows - 2).clamp(1, rows_per_scroll)

  // These come before the list, which would otherwise take the same keys.
  if ui.is_pressed(:page_down, help: "read on") { ui.scroll_by("page", step) }
  if ui.is_pressed(:page_up, help: "read back") { ui.scroll_by("page", -step) }

  ui.row(() => {
    ui.panel(title, width: :fixed(index_width(reading.part)), () => {
      reading.selected = ui.list(
        "index",
        entries.size,
        reading.selected,
        takes_focus: false,
        at => {
          entry = entries[at]
          ui.styled_text(
            [
              Run { text: "▌", style: styles.of_department(entry.place().department) },
              Run { text: caption(entry) },
            ],
            wraps: false,
          )
        },
      )
    })

    entry = entries[reading.selected]
    if ui.has_changed("entry", caption(entry)) { ui.scroll_to("page", 0) }
    sheet(entry, reading.query)
  })
}

// An entry's row in the list. No two entries have the same one, even in different parts.
fn caption(entry: parts.Entry) -> Text {
  match entry {
    :page(page) => page.recording.place.title
    :loose_end(end) => "{end.menu.title} {end.prompt.button.symbol} {end.prompt.label}"
    :oddity(Oddity { move, .. }) => "{move.from.title} {move.button.symbol} → {move.to.title}"
  }
}

fn sheet(entry: parts.Entry, query: Str) {
  place = entry.place()
  title = place.heading()
  border_style = styles.of_department(place.department)
  ui.panel(title, width: :fill, padding: (1, 0), border_style: border_style, () => {
    ui.scroll("page", takes_focus: false, () => ui.column(gap: 1, () => match entry {
      :page(page) => page_notes(page, query)
      :loose_end(end) => loose_end_notes(end, query)
      :oddity(oddity) => oddity_notes(oddity, query)
    }))
  })
}

fn loose_end_notes(end: LooseEnd, query: Str) {
  write([key_run(end.menu, end.prompt.button), Run { text: end.prompt.label }], query)
  route_line(end.route)
}

fn oddity_notes(oddity: Oddity, query: Str) {
  move = oddity.move
  ui.column(() => {
    write(
      [key_run(move.from, move.button), Run { text: oddity.label else "(not read out)" }],
      query,
    )
    write([Run { text: "  → " }, Run { text: move.to.title, style: styles.strong }], query)
  })

  route_line(oddity.route)
  ui.column(() => {
    ui.text(if oddity.evidence.is_empty() { "There's no evidence." } else { "Evidence:" })
    for event in oddity.evidence { ui.text("- {event.in_words()}") }
  })
}

fn key_run(menu: Place, button: Button) -> Run {
  Run { text: "{button.symbol} ", style: styles.of_department(menu.department) }
}

fn route_line(route: [Button]) {
  keys: Text = if route.is_empty() { "just ring" } else { spell(route) }
  ui.styled_text([Run { text: "Route: " }, Run { text: keys, style: styles.route }])
}

fn page_notes(page: Page, query: Str) {
  write([Run { text: page.recording.speech }, route_note(page.route)], query)
  for aside in page.asides {
    write([Run { text: "It added: {aside.text}" }, route_note(aside.route)], query)
  }

  ui.column(() => {
    for button in Button.all { button_notes(page, button, query) }
    for remark, duds in page.outcomes
        .filter(outcome => is_dud(page, outcome))
        .group_by(dud => dud.remark) {
      buttons = duds.map(dud => "{dud.button.symbol}").sorted().join(" ")
      write(
        [Run { text: "{buttons} did nothing. " }, Run { text: remark, style: styles.remark }],
        query,
      )
    }
  })
}

fn is_dud(page: Page, outcome: Outcome) -> Bool {
  outcome.to == page.recording.place and page.prompt_for(outcome.button) is none
}

// A button that wasn't read out is listed only once it's led somewhere.
fn button_notes(page: Page, button: Button, query: Str) {
  prompt = page.prompt_for(button)
  outcomes = page.outcomes.filter(outcome => outcome.button == button and not is_dud(page, outcome))
  if prompt is none and outcomes.is_empty() { return }

  heading = [
    key_run(page.recording.place, button),
    Run { text: prompt?.label else "(not read out)" },
    Run { text: if outcomes.is_empty() { " (not tried)" } else { "" }, style: styles.faint },
  ]
  write(heading, query)
  for outcome in outcomes {
    runs = [
      Run { text: outcome.to.title, style: styles.strong },
      route_note(outcome.route),
      Run { text: " {outcome.remark}".trim_end(), style: styles.remark },
    ]
    ui.row(() => {
      ui.label("  → ")
      ui.column(width: :fill, () => write(runs, query))
    })
  }
}

// Says what to dial, from the start of a call, to hear the same thing again.
fn route_note(route: [Button]) -> Run {
  text: Text = if route.is_empty() { "" } else { " [dial {spell(route)}]" }
  Run { text, style: styles.route }
}

// Draws a paragraph, and marks the words that the query found.
fn write(runs: [Run], query: Str) {
  wanted = unicode.lower(query)
  var marked = List<Run>()
  for run in runs {
    for at, word in run.text.split(' ').list() {
      if at > 0 { marked.push(Run { text: " " }) }
      is_found = wanted.words().any(part => unicode.lower(word).contains(part))
      marked.push(Run { text: word, style: Style { ..run.style, reverse: is_found } })
    }
  }

  ui.styled_text(marked)
}
