// The parts of the notebook, and the entries that each one lists.
import ./call { is_one_call }
import ./casebook { Event, Move }
import ./game {
  Game, always_came_before, was_made_by, arrows_are_earned, dialled_on_the_way, has_happened,
  notes_give_nothing_away, was_dialled,
}
import ./keypad { Button }
import ./loose_ends { LooseEnd }
import ./notebook { Page }
import ./oddities { Oddity }
import ./places { Place }
import ./switchboard { Prompt, destination, heard_after }

pub table Part | title: Str   | singular: Str {
  pages        | "Pages"      | "page"
  loose_ends   | "Loose ends" | "loose end"
  oddities     | "Oddities"   | "oddity"
}

// Goes round the parts, or backward if `steps` is negative.
pub fn Part.turned(self, steps: Int) -> Part {
  Part.all[(Int(self) + steps).floor_mod(Part.all.size)]
}

pub type Entry = page(Page) | loose_end(LooseEnd) | oddity(Oddity)

// Returns the entries that have every word of the query.
pub fn Part.entries(self, game: Game, query: Str) -> List<Entry> {
  match self {
    :pages => game.notebook.search(query).map(page => Entry.page(page))
    :loose_ends => loose_ends.list(game.notebook)
      .filter(end => end.matches(query))
      .map(end => Entry.loose_end(end))
    :oddities => oddities.list(game.notebook, game.casebook)
      .filter(oddity => oddity.matches(query))
      .map(oddity => Entry.oddity(oddity))
  }
}

// The place that it's listed under.
pub fn Entry.place(self) -> Place {
  match self {
    :page(page) => page.recording.place
    :loose_end(end) => end.menu
    :oddity(oddity) => oddity.move.from
  }
}

// What ringing back dials.
pub fn Entry.route(self) -> List<Button> {
  match self {
    :page(page) => page.route
    :loose_end(end) => end.route
    :oddity(oddity) => oddity.route
  }
}

spec fn was_read_out(game: Game, menu: Place, prompt: Prompt) -> Bool {
  any route: [Button] {
    was_dialled(game.calls, route)
      and destination(route).place == menu
      and heard_after(route).recording.prompts.has(prompt)
  }
}

spec fn was_pressed(game: Game, menu: Place, button: Button) -> Bool {
  any route: [Button] {
    was_dialled(game.calls, route)
      and route.last() == button
      and destination(route[..route.size - 1]).place == menu
  }
}

proof fn presses_leave_arrows(game: Game, menu: Place, button: Button) {
  claim was_pressed(game, menu, button) == not game.notebook.destinations(menu, button).is_empty()

  if game.notebook.destinations(menu, button).first() is some(to) {
    arrows_are_earned(game, menu, button, to)
  }

  prove every route: [Button] {
    if was_dialled(game.calls, route)
        and route.last() == button
        and destination(route[..route.size - 1]).place == menu {
      not game.notebook.destinations(menu, button).is_empty()
    }
  } by {
    to = destination(route).place
    arrows_are_earned(game, menu, button, to)
  }
}

proof fn pages_have_the_prompts(game: Game, menu: Place, prompt: Prompt) {
  spec has_it = any page in game.notebook.pages() {
    page.recording.place == menu and page.recording.prompts.has(prompt)
  }

  claim was_read_out(game, menu, prompt) == has_it

  prove every page in game.notebook.pages() {
    if page.recording.place == menu and page.recording.prompts.has(prompt) {
      was_read_out(game, menu, prompt)
    }
  } by {
    notes_give_nothing_away(game, :recording(page.recording), page.route)
  }
}

// An option is a loose end exactly when it's been read out and never pressed there.
pub proof fn loose_ends_are_the_untried(game: Game, menu: Place, prompt: Prompt) {
  spec is_listed = any end in loose_ends.list(game.notebook) {
    end.menu == menu and end.prompt == prompt
  }

  claim is_listed
    == (was_read_out(game, menu, prompt) and not was_pressed(game, menu, prompt.button))

  presses_leave_arrows(game, menu, prompt.button)
  pages_have_the_prompts(game, menu, prompt)
  prove every page in game.notebook.pages() {
    if page.recording.place == menu
        and page.recording.prompts.has(prompt)
        and not was_pressed(game, menu, prompt.button) {
      is_listed
    }
  } by {
    end = LooseEnd { menu, prompt, route: page.route }
    prove loose_ends.list(game.notebook).has(end)
  }
}

spec fn was_made(game: Game, move: Move) -> Bool {
  any route: [Button] { was_made_by(game.calls, move, route) }
}

proof fn cases_are_the_moves(game: Game, move: Move) {
  claim game.casebook.cases.has(move) == was_made(game, move)
}

// A move is listed exactly when it's been made, and its key has also led somewhere else.
pub proof fn oddities_are_the_forks(game: Game, move: Move) {
  spec is_listed = any oddity in oddities.list(game.notebook, game.casebook) { oddity.move == move }
  claim is_listed
    == (was_made(game, move)
      and any to: Place { to != move.to and was_made(game, Move { ..move, to }) })

  cases_are_the_moves(game, move)
  prove every to: Place {
    game.casebook.cases.has(Move { ..move, to }) == was_made(game, Move { ..move, to })
  } by {
    cases_are_the_moves(game, Move { ..move, to })
  }

  // The menu was heard just before, so it has a page.
  if game.casebook.cases.get(move) is some(known) {
    prove was_made_by(game.calls, move, known.route)
    count = known.route.size - 1
    recording = heard_after(known.route[..count]).recording
    prove recording.place == move.from
    dialled_on_the_way(game.calls, known.route, count)
    prove game.notebook.notes.has(:recording(recording))
  }
}

// All that an oddity says follows from the keys that were pressed and the menus that were heard.
pub proof fn oddities_give_nothing_away(game: Game, oddity: Oddity) {
  require oddities.list(game.notebook, game.casebook).has(oddity)

  spec move = oddity.move
  claim if oddity.label is some(label) {
    was_read_out(game, move.from, Prompt { button: move.button, label })
  }

  claim was_made_by(game.calls, move, oddity.route)
  claim every route: [Button] {
    if was_made_by(game.calls, move, route) { oddity.route.size <= route.size }
  }

  claim every event: Event {
    oddity.evidence.has(event)
      == (always_came_before(game.calls, move, event)
        and not every to: Place { always_came_before(game.calls, Move { ..move, to }, event) })
  }

  // So there's no evidence that the player can't see again by ringing back.
  claim every event in oddity.evidence {
    has_happened(oddity.route[..oddity.route.size - 1], event)
  }

  if oddity.label is some(label) {
    pages_have_the_prompts(game, move.from, Prompt { button: move.button, label })
  }
}

// Ringing back dials only what's been dialled before, gets to the end of it, and stops at the
// page's place, the loose end's menu or the place that the oddity's key led to.
pub proof fn routes_ring_back(game: Game, part: Part, query: Str, entry: Entry) {
  require part.entries(game, query).has(entry)
  claim was_dialled(game.calls, entry.route()) and is_one_call(entry.route())
  claim destination(entry.route()).place == match entry {
    :page(page) => page.recording.place
    :loose_end(end) => end.menu
    :oddity(oddity) => oddity.move.to
  }

  match entry {
    :page(page) => notes_give_nothing_away(game, :recording(page.recording), page.route)
    :loose_end(end) => {
      prove every page in game.notebook.pages() {
        was_dialled(game.calls, page.route)
          and destination(page.route).place == page.recording.place
      } by {
        notes_give_nothing_away(game, :recording(page.recording), page.route)
      }
    }
    :oddity(oddity) => oddities_give_nothing_away(game, oddity)
  }
}
