// The parts of the notebook, and the entries that each one lists.
import ./call { is_one_call }
import ./game { Game, notes_give_nothing_away, was_dialled }
import ./keypad { Button }
import ./loose_ends { LooseEnd }
import ./notebook { Page }
import ./oddities { Oddity, oddities_give_nothing_away }
import ./places { Place }
import ./switchboard { destination }

pub table Part | title: Str   | singular: Str {
  pages        | "Pages"      | "page"
  loose_ends   | "Loose ends" | "loose end"
  oddities     | "Oddities"   | "oddity"
}

// Goes round the parts, or backward if `steps` is negative.
pub fn Part.turned(self, steps: Int) -> Part {
  Part.all[(Int(self) + steps).floor_mod(Part.all.size)]
}

pub type Entry = page(Page) | loose_end(LooseEnd) | oddity(Oddity)

// Returns the entries that have every word of the query.
pub fn Part.entries(self, game: Game, query: Str) -> List<Entry> {
  match self {
    :pages => game.notebook.search(query).map(page => Entry.page(page))
    :loose_ends => loose_ends.search(game.notebook, query).map(end => Entry.loose_end(end))
    :oddities =>
      oddities.search(game.notebook, game.casebook, query).map(oddity => Entry.oddity(oddity))
  }
}

// The place that it's listed under.
pub fn Entry.place(self) -> Place {
  match self {
    :page(page) => page.recording.place
    :loose_end(end) => end.menu
    :oddity(oddity) => oddity.move.from
  }
}

// What ringing back dials.
pub fn Entry.route(self) -> List<Button> {
  match self {
    :page(page) => page.route
    :loose_end(end) => end.route
    :oddity(oddity) => oddity.route
  }
}

// Ringing back dials only what's been dialled before, gets to the end of it, and stops at the
// page's place, the loose end's menu or the place that the oddity's key led to.
pub proof fn routes_ring_back(game: Game, part: Part, query: Str, entry: Entry) {
  require part.entries(game, query).has(entry)
  claim was_dialled(game.calls, entry.route()) and is_one_call(entry.route())
  claim destination(entry.route()).place == match entry {
    :page(page) => page.recording.place
    :loose_end(end) => end.menu
    :oddity(oddity) => oddity.move.to
  }

  match entry {
    :page(page) => notes_give_nothing_away(game, :recording(page.recording), page.route)
    :loose_end(end) => {
      prove every page in game.notebook.pages() {
        was_dialled(game.calls, page.route)
          and destination(page.route).place == page.recording.place
      } by {
        notes_give_nothing_away(game, :recording(page.recording), page.route)
      }
    }
    :oddity(oddity) => oddities_give_nothing_away(game, oddity)
  }
}
