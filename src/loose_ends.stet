// The options that have been read out and never pressed. They're worked out from the notebook
// alone.
part proofs/loose_ends

import ./keypad { Button }
import ./notebook { Notebook, Page, has_every_word }
import ./places { Place }
import ./switchboard { Prompt }

// The route stops at the menu, and leaves the button to the player.
pub data LooseEnd { menu: Place, prompt: Prompt, route: List<Button> }

// It's one of the page's options, and has never led anywhere, even back to the same menu.
pub spec fn is_loose(book: Notebook, page: Page, end: LooseEnd) -> Bool {
  end.menu == page.recording.place
    and end.route == page.route
    and page.recording.prompts.has(end.prompt)
    and book.destinations(end.menu, end.prompt.button).is_empty()
}

fn on_page(book: Notebook, page: Page) -> List<LooseEnd> {
  claim every end: LooseEnd { result.has(end) == is_loose(book, page, end) }

  menu = page.recording.place
  page.recording.prompts
    .filter(prompt => book.destinations(menu, prompt.button).is_empty())
    .sorted_by(prompt => Int(prompt.button))
    .map(prompt => LooseEnd { menu, prompt, route: page.route })
}

// Returns them in page order, and then in the keypad's.
pub fn list(book: Notebook) -> List<LooseEnd> {
  claim every end: LooseEnd {
    result.has(end) == any page in book.pages() { is_loose(book, page, end) }
  }

  book.pages().flat_map(page => on_page(book, page))
}

fn LooseEnd.searchable_text(self) -> Text {
  "{@menu.heading()} {@prompt.button.symbol} {@prompt.label}"
}

// Returns the loose ends that have every word of the query.
pub fn search(book: Notebook, query: Str) -> List<LooseEnd> {
  list(book).filter(end => has_every_word(end.searchable_text(), query))
}
