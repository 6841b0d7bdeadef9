// The parts of the notebook, and the entries that each one lists.
import ./game { Game }
import ./keypad { Button }
import ./loose_ends { LooseEnd }
import ./notebook { Page }
import ./oddities { Oddity }
import ./places { Place }

pub table Part | title: Str   | singular: Str {
  pages        | "Pages"      | "page"
  loose_ends   | "Loose ends" | "loose end"
  oddities     | "Oddities"   | "oddity"
}

// Goes round the parts, or backward if `steps` is negative.
pub fn Part.turned(self, steps: Int) -> Part {
  Part.all[(Int(self) + steps).floor_mod(Part.all.size)]
}

pub type Entry = page(Page) | loose_end(LooseEnd) | oddity(Oddity)

// Returns the entries that have every word of the query.
pub fn Part.entries(self, game: Game, query: Str) -> List<Entry> {
  match self {
    :pages => game.notebook.search(query).map(page => Entry.page(page))
    :loose_ends => loose_ends.list(game.notebook)
      .filter(end => end.matches(query))
      .map(end => Entry.loose_end(end))
    :oddities => oddities.list(game.notebook, game.casebook)
      .filter(oddity => oddity.matches(query))
      .map(oddity => Entry.oddity(oddity))
  }
}

// The place that it's listed under.
pub fn Entry.place(self) -> Place {
  match self {
    :page(page) => page.recording.place
    :loose_end(end) => end.menu
    :oddity(oddity) => oddity.move.from
  }
}

// What ringing back dials.
pub fn Entry.route(self) -> List<Button> {
  match self {
    :page(page) => page.route
    :loose_end(end) => end.route
    :oddity(oddity) => oddity.route
  }
}
