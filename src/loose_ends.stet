// The options that have been read out and never pressed. They're worked out from the notebook
// alone.
import ./keypad { Button }
import ./notebook { Notebook, Page }
import ./places { Place }
import ./switchboard { Prompt }

// The route stops at the menu, and leaves the button to the player.
pub data LooseEnd { menu: Place, prompt: Prompt, route: List<Button> }

fn on_page(page: Page) -> List<LooseEnd> {
  page.recording.prompts
    .filter(prompt => page.outcomes.all(outcome => outcome.button != prompt.button))
    .sorted_by(prompt => Int(prompt.button))
    .map(prompt => LooseEnd { menu: page.recording.place, prompt, route: page.route })
}

// Returns them in page order, and then in the keypad's.
pub fn list(book: Notebook) -> List<LooseEnd> { book.pages().flat_map(page => on_page(page)) }

pub fn LooseEnd.matches(self, query: Str) -> Bool {
  notebook.has_every_word("{@menu.heading()} {@prompt.button.symbol} {@prompt.label}", query)
}
