// The keys that have led from one menu to different places, with the evidence for each place.
part proofs/oddities

import ./casebook { Casebook, Event, Move }
import ./keypad { Button }
import ./notebook { Notebook, Page, has_every_word }

// There's no label if the option wasn't read out.
pub data Oddity { move: Move, label: Text?, route: List<Button>, evidence: List<Event> }

// It's about this page, and has nothing but what the page and the casebook say.
pub spec fn is_drawn_from(page: Page, casebook: Casebook, oddity: Oddity) -> Bool {
  move = oddity.move
  move.from == page.recording.place
    and casebook.cases.has(move)
    and casebook.is_odd(move)
    and oddity.label == page.prompt_for(move.button)?.label
    and oddity.route == casebook.cases[move].route
    and oddity.evidence == casebook.evidence(move)
}

fn on_page(page: Page, casebook: Casebook) -> List<Oddity> {
  claim every oddity in result { is_drawn_from(page, casebook, oddity) }
  claim every move, _ in casebook.cases {
    if move.from == page.recording.place and casebook.is_odd(move) {
      any oddity in result { oddity.move == move }
    }
  }

  casebook.cases.keys()
    .filter(move => move.from == page.recording.place and casebook.is_odd(move))
    .sorted_by(move => Int(move.button))
    .map(move => Oddity {
      move,
      label: page.prompt_for(move.button)?.label,
      route: casebook.cases[move].route,
      evidence: casebook.evidence(move),
    })
}

// Returns them by page, by button, and then by which place was first reached that way.
pub fn list(book: Notebook, casebook: Casebook) -> List<Oddity> {
  claim every oddity in result {
    any page in book.pages() { is_drawn_from(page, casebook, oddity) }
  }

  claim every page in book.pages() {
    every move, _ in casebook.cases {
      if move.from == page.recording.place and casebook.is_odd(move) {
        any oddity in result { oddity.move == move }
      }
    }
  }

  book.pages().flat_map(page => on_page(page, casebook))
}

fn Oddity.searchable_text(self) -> Text {
  "{@move.from.heading()} {@move.button.symbol} {@label else ""} {@move.to.title}"
}

// Returns the oddities that have every word of the query.
pub fn search(book: Notebook, casebook: Casebook, query: Str) -> List<Oddity> {
  list(book, casebook).filter(oddity => has_every_word(oddity.searchable_text(), query))
}
