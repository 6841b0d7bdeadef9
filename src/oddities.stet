// The keys that have led from one menu to different places, with the evidence for each place.
import ./casebook { Casebook, Event, Move }
import ./keypad { Button }
import ./notebook { Notebook, Page }

// There's no label if the option wasn't read out.
pub data Oddity { move: Move, label: Text?, route: List<Button>, evidence: List<Event> }

fn on_page(page: Page, history: Casebook) -> List<Oddity> {
  history.cases.keys()
    .filter(move => move.from == page.recording.place and history.is_odd(move))
    .sorted_by(move => Int(move.button))
    .map(move => Oddity {
      move,
      label: page.prompt_for(move.button)?.label,
      route: history.cases[move].route,
      evidence: history.evidence(move),
    })
}

// Returns them by page, by button, and then by which place was first reached that way.
pub fn list(book: Notebook, history: Casebook) -> List<Oddity> {
  book.pages().flat_map(page => on_page(page, history))
}

pub fn Oddity.matches(self, query: Str) -> Bool {
  text = "{@move.from.heading()} {@move.button.symbol} {@label else ""} {@move.to.title}"
  notebook.has_every_word(text, query)
}
