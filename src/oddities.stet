// The keys that have led from one menu to different places, with the evidence for each place.
part proofs/oddities

import ./casebook { Casebook, Event, Move }
import ./keypad { Button }
import ./notebook { Notebook, Page }

// There's no label if the option wasn't read out.
pub data Oddity { move: Move, label: Text?, route: List<Button>, evidence: List<Event> }

// It's about this page, and has nothing but what the page and the casebook say.
pub spec fn is_drawn_from(page: Page, history: Casebook, oddity: Oddity) -> Bool {
  move = oddity.move
  move.from == page.recording.place
    and history.cases.has(move)
    and history.is_odd(move)
    and oddity.label == page.prompt_for(move.button)?.label
    and oddity.route == history.cases[move].route
    and oddity.evidence == history.evidence(move)
}

fn on_page(page: Page, history: Casebook) -> List<Oddity> {
  claim every oddity in result { is_drawn_from(page, history, oddity) }
  claim every move, _ in history.cases {
    if move.from == page.recording.place and history.is_odd(move) {
      any oddity in result { oddity.move == move }
    }
  }

  history.cases.keys()
    .filter(move => move.from == page.recording.place and history.is_odd(move))
    .sorted_by(move => Int(move.button))
    .map(move => Oddity {
      move,
      label: page.prompt_for(move.button)?.label,
      route: history.cases[move].route,
      evidence: history.evidence(move),
    })
}

// Returns them by page, by button, and then by which place was first reached that way.
pub fn list(book: Notebook, history: Casebook) -> List<Oddity> {
  claim every oddity in result {
    any page in book.pages() { is_drawn_from(page, history, oddity) }
  }

  claim every page in book.pages() {
    every move, _ in history.cases {
      if move.from == page.recording.place and history.is_odd(move) {
        any oddity in result { oddity.move == move }
      }
    }
  }

  book.pages().flat_map(page => on_page(page, history))
}

pub fn Oddity.matches(self, query: Str) -> Bool {
  text = "{@move.from.heading()} {@move.button.symbol} {@label else ""} {@move.to.title}"
  notebook.has_every_word(text, query)
}
