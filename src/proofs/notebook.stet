// The notebook has just what was heard.
part of game

spec fn is_written_up(book: Notebook, route: [Button]) -> Bool {
  every finding: Finding {
    if is_part_of(finding, heard_after(route)) { book.has_within(finding, route.size) }
  }
}

// The notebook gives nothing away. This goes by the scripts and by where the keys lead, so it holds
// whatever `heard_after` says.
pub proof fn notes_give_nothing_away(game: Game, finding: Finding, route: [Button]) {
  require game.notebook.notes.get(finding) == route

  spec line = destination(route)
  claim was_dialled(game.calls, route)
  claim match finding {
    :recording(recording) => recording.place == line.place and is_as_written(recording)
    :aside(place, text) => place == line.place and is_added(line, text)
    :outcome(step, to) => to == line.place
      and route.last() is some(button)
      and is_step_from(destination(route[..route.size - 1]), button, step)
  }
}

// The pages have every note, with its route, and nothing else.
pub proof fn pages_are_the_notes(game: Game, finding: Finding, route: [Button]) {
  claim (game.notebook.notes.get(finding) == route)
    == any page in game.notebook.pages() { page.gives(finding, route) }

  // The place that a note is about has been heard too, so it has a page.
  if game.notebook.notes.get(finding) == route {
    notes_give_nothing_away(game, finding, route)
    count = if finding is :outcome(_, _) { route.size - 1 } else { route.size }
    recording = heard_after(route[..count]).recording
    prove recording.place == place_of(finding)
    dialled_on_the_way(game.calls, route, count)
    prove game.notebook.notes.has(:recording(recording))
  }
}

// The arrow beside an option stands for just the places that the player has reached by it.
pub proof fn arrows_are_earned(game: Game, from: Place, button: Button, to: Place) {
  spec move = Move { from, button, to }
  claim game.notebook.destinations(from, button).has(to) == was_made(game, move)

  prove every step: Step {
    if step.from == from and step.button == button and game.notebook.notes.has(:outcome(step, to)) {
      was_made(game, move)
    }
  } by {
    route = game.notebook.notes[:outcome(step, to)]
    notes_give_nothing_away(game, :outcome(step, to), route)
    prove was_made_by(game.calls, move, route)
  }

  prove every route: [Button] {
    if was_made_by(game.calls, move, route) {
      heard_after(route).step is some(step)
        and step.from == from
        and step.button == button
        and game.notebook.notes.has(:outcome(step, to))
    }
  }
}

pub spec fn was_read_out(game: Game, menu: Place, prompt: Prompt) -> Bool {
  any route: [Button] {
    was_dialled(game.calls, route)
      and destination(route).place == menu
      and heard_after(route).recording.prompts.has(prompt)
  }
}

pub proof fn pages_have_the_prompts(game: Game, menu: Place, prompt: Prompt) {
  spec has_it = any page in game.notebook.pages() {
    page.recording.place == menu and page.recording.prompts.has(prompt)
  }

  claim was_read_out(game, menu, prompt) == has_it

  prove every page in game.notebook.pages() {
    if page.recording.place == menu and page.recording.prompts.has(prompt) {
      was_read_out(game, menu, prompt)
    }
  } by {
    notes_give_nothing_away(game, :recording(page.recording), page.route)
  }
}

pub spec fn was_pressed(game: Game, menu: Place, button: Button) -> Bool {
  any route: [Button] {
    was_dialled(game.calls, route)
      and route.last() == button
      and destination(route[..route.size - 1]).place == menu
  }
}

pub proof fn presses_leave_arrows(game: Game, menu: Place, button: Button) {
  claim was_pressed(game, menu, button) == not game.notebook.destinations(menu, button).is_empty()

  if game.notebook.destinations(menu, button).first() is some(to) {
    arrows_are_earned(game, menu, button, to)
  }

  prove every route: [Button] {
    if was_dialled(game.calls, route)
        and route.last() == button
        and destination(route[..route.size - 1]).place == menu {
      not game.notebook.destinations(menu, button).is_empty()
    }
  } by {
    to = destination(route).place
    arrows_are_earned(game, menu, button, to)
  }
}
