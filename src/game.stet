// All the calls that the player has made, and the notebook that they've filled.
import ./call { Call }
import ./casebook { Case, Casebook, Event, Move }
import ./errands { Errand, Pars }
import ./keypad { Button }
import ./keystrokes { Keystroke, has_dialled }
import ./notebook { Finding, Notebook, is_part_of, place_of }
import ./places { Place }
import ./switchboard { Step, destination, heard_after, is_added, is_as_written, is_step_from }

// Only the last call can still be on the line. The calls are Frozen, since the interface copies the
// game at every key.
pub type Game {
  pub readonly calls: List<Frozen<Call>> = [],
  pub readonly notebook: Notebook = Notebook.new(),
  pub readonly casebook: Casebook = Casebook.new(),
}
  // Each note was really heard, on one of the player's calls, after the buttons that it gives.
  claim every finding, route in @notebook.notes {
    was_dialled(@calls, route) and is_part_of(finding, heard_after(route))
  }
  // Whatever was heard at any point of any call is in the notebook, with a route that's no longer.
  claim every route: [Button] {
    if was_dialled(@calls, route) { is_written_up(@notebook, route) }
  }
  // The casebook sums up just the moves that were made, and is keeping up with the latest call.
  claim sums_up(@casebook, @calls)
  claim if @calls.last() is some(latest) { keeps_up(@casebook, latest.buttons) }

// It counts even if some of its buttons were then taken back.
pub spec fn was_dialled(calls: [Frozen<Call>], route: [Button]) -> Bool {
  any call in calls { has_dialled(call.keystrokes, route) }
}

// Whatever comes before the end of a route that was dialled was dialled too.
pub proof fn dialled_on_the_way(calls: [Frozen<Call>], route: [Button], count: Int) {
  require was_dialled(calls, route) and 0 <= count <= route.size
  claim was_dialled(calls, route[..count])

  prove every call in calls {
    if has_dialled(call.keystrokes, route) { has_dialled(call.keystrokes, route[..count]) }
  } by {
    if has_dialled(call.keystrokes, route) {
      keystrokes.passes_through(call.keystrokes, route, count)
    }
  }
}

// It happened in the course of dialling these buttons, from the start of a call.
pub spec fn has_happened(buttons: [Button], event: Event) -> Bool {
  if event == :heard(destination(buttons).place) { return true }
  last = buttons.last() else return false
  earlier = buttons[..buttons.size - 1]
  event == :pressed(destination(earlier).place, last) or has_happened(earlier, event)
}

spec fn keeps_up(history: Casebook, buttons: [Button]) -> Bool {
  (every _, first in history.this_call { first <= buttons.size })
    and every count in 0..=buttons.size {
      every event: Event {
        history.had_happened(event, count) == has_happened(buttons[..count], event)
      }
    }
}

// The player has dialled this route, and its last button made this move.
pub spec fn was_made_by(calls: [Frozen<Call>], move: Move, route: [Button]) -> Bool {
  opaque

  was_dialled(calls, route) and has_led(route, route.size - 1, move.from, move.button, move.to)
}

// It had happened earlier in the call, every time that the move was made.
pub spec fn always_came_before(calls: [Frozen<Call>], move: Move, event: Event) -> Bool {
  opaque

  every route: [Button] {
    if was_made_by(calls, move, route) { has_happened(route[..route.size - 1], event) }
  }
}

spec fn sums_up(history: Casebook, calls: [Frozen<Call>]) -> Bool {
  (every move, known in history.cases { was_made_by(calls, move, known.route) })
    and (every move: Move {
      every route: [Button] {
        if was_made_by(calls, move, route) {
          history.cases.get(move) is some(known) and known.route.size <= route.size
        }
      }
    })
    and every move, known in history.cases {
      every event: Event {
        known.always_before.has(event) == always_came_before(calls, move, event)
      }
    }
}

// A keystroke adds no route but the one that it leaves on the display.
proof fn one_more_route(before: [Frozen<Call>], after: [Frozen<Call>], keystroke: Keystroke) {
  require before.size == after.size > 0 and before[..before.size - 1] == after[..after.size - 1]

  spec last = after.size - 1

  require after[last].keystrokes == before[last].keystrokes + [keystroke]

  claim every route: [Button] {
    was_dialled(after, route) == (was_dialled(before, route) or route == after[last].buttons)
  }
}

// Ringing makes no move, and nor does an undo.
proof fn no_more_moves(before: [Frozen<Call>], after: [Frozen<Call>]) {
  require every route: [Button] {
    route.is_empty() or was_dialled(after, route) == was_dialled(before, route)
  }

  claim every move: Move {
    every route: [Button] {
      was_made_by(after, move, route) == was_made_by(before, move, route)
    }
  }

  claim every move: Move {
    every event: Event {
      always_came_before(after, move, event) == always_came_before(before, move, event)
    }
  }
}

// A press makes just one move, by just one new route.
proof fn one_more_move(
  before: [Frozen<Call>],
  after: [Frozen<Call>],
  made: Move,
  dialled: [Button],
) {
  require every route: [Button] {
    was_dialled(after, route) == (was_dialled(before, route) or route == dialled)
  }

  require has_led(dialled, dialled.size - 1, made.from, made.button, made.to)

  claim every move: Move {
    every route: [Button] {
      was_made_by(after, move, route)
        == (was_made_by(before, move, route) or (move == made and route == dialled))
    }
  }

  claim every move: Move {
    every event: Event {
      always_came_before(after, move, event)
        == (always_came_before(before, move, event)
          and (move != made or has_happened(dialled[..dialled.size - 1], event)))
    }
  }
}

spec fn is_written_up(book: Notebook, route: [Button]) -> Bool {
  every finding: Finding {
    if is_part_of(finding, heard_after(route)) { book.has_within(finding, route.size) }
  }
}

// The notebook gives nothing away. This goes by the scripts and by where the keys lead, so it holds
// whatever `heard_after` says.
pub proof fn notes_give_nothing_away(game: Game, finding: Finding, route: [Button]) {
  require game.notebook.notes.get(finding) == route

  spec line = destination(route)
  claim was_dialled(game.calls, route)
  claim match finding {
    :recording(recording) => recording.place == line.place and is_as_written(recording)
    :aside(place, text) => place == line.place and is_added(line, text)
    :outcome(step, to) => to == line.place
      and route.last() is some(button)
      and is_step_from(destination(route[..route.size - 1]), button, step)
  }
}

// The pages have every note, with its route, and nothing else.
pub proof fn pages_are_the_notes(game: Game, finding: Finding, route: [Button]) {
  claim (game.notebook.notes.get(finding) == route)
    == any page in game.notebook.pages() { page.gives(finding, route) }

  // The place that a note is about has been heard too, so it has a page.
  if game.notebook.notes.get(finding) == route {
    notes_give_nothing_away(game, finding, route)
    count = if finding is :outcome(_, _) { route.size - 1 } else { route.size }
    recording = heard_after(route[..count]).recording
    prove recording.place == place_of(finding)
    dialled_on_the_way(game.calls, route, count)
    prove game.notebook.notes.has(:recording(recording))
  }
}

// At this point of a call, the button was pressed in one place, and led to the other.
pub spec fn has_led(buttons: [Button], at: Int, from: Place, button: Button, to: Place) -> Bool {
  0 <= at < buttons.size
    and buttons[at] == button
    and destination(buttons[..at]).place == from
    and destination(buttons[..at + 1]).place == to
}

// The arrow beside an option stands for just the places that the player has reached by it.
pub proof fn arrows_are_earned(game: Game, from: Place, button: Button, to: Place) {
  spec move = Move { from, button, to }
  spec was_made = any route: [Button] { was_made_by(game.calls, move, route) }
  claim game.notebook.destinations(from, button).has(to) == was_made

  prove every step: Step {
    if step.from == from and step.button == button and game.notebook.notes.has(:outcome(step, to)) {
      was_made
    }
  } by {
    route = game.notebook.notes[:outcome(step, to)]
    notes_give_nothing_away(game, :outcome(step, to), route)
    prove was_made_by(game.calls, move, route)
  }

  prove every route: [Button] {
    if was_made_by(game.calls, move, route) {
      heard_after(route).step is some(step)
        and step.from == from
        and step.button == button
        and game.notebook.notes.has(:outcome(step, to))
    }
  }
}

pub fn Game.new() -> Game { Game {} }

// Hangs up on any call in progress, and rings the bank again.
pub fn Game.ring(edit self, errand: Errand) {
  claim @calls.size == (old @calls).size + 1 and @calls[..@calls.size - 1] == old @calls
  claim @calls.last() is some(latest) and latest.errand == errand and latest.buttons.is_empty()
  claim @calls[@calls.size - 1].keystrokes.is_empty()
  claim @progress().is_past((old self).progress())

  call = Call.new(errand)
  @notebook.write(call.heard(), call.buttons)
  @casebook.start_call(call.place())
  @calls.push(Frozen.of(call))
  proof no_more_moves(old @calls, @calls)
}

pub fn Game.press(edit self, button: Button) {
  require not @calls.is_empty()

  // The latest call gains just this button, unless it's over, and no other call changes.
  spec last = (old @calls).size - 1
  spec was = (old @calls)[last]
  claim @calls.size == last + 1 and @calls[..last] == (old @calls)[..last]
  claim @calls[last].errand == was.errand
  claim @calls[last].buttons == if was.is_over() { was.buttons } else { was.buttons + [button] }
  claim @calls[last].keystrokes
    == if was.is_over() { was.keystrokes } else { was.keystrokes + [:press(button)] }
  claim @calls == old @calls or @progress().is_past((old self).progress())

  edit call = @calls[@calls.size - 1]
  if call.is_over() { return }

  from = call.place()
  call.edit_value(live => live.press(button))
  @notebook.write(call.heard(), call.buttons)
  move = Move { from, button, to: call.place() }
  @casebook.record(move, call.buttons)
  proof one_more_route(old @calls, @calls, :press(button))
  prove @calls[last].buttons[..was.buttons.size] == was.buttons
  prove every event: Event {
    (old @casebook).this_call.has(event) == has_happened(was.buttons, event)
  } by {
    prove was.buttons[..was.buttons.size] == was.buttons
    prove (old @casebook).this_call.has(event)
      == (old @casebook).had_happened(event, was.buttons.size)
  }

  proof one_more_move(old @calls, @calls, move, @calls[last].buttons)
}

// Takes back the latest call's last button. What it led to was still heard, so the notebook keeps
// it.
pub fn Game.undo(edit self) {
  require not @calls.is_empty()

  // The latest call loses just its last button, if it can, and there's no other change to the
  // calls.
  spec last = (old @calls).size - 1
  spec was = (old @calls)[last]
  claim @calls.size == last + 1 and @calls[..last] == (old @calls)[..last]
  claim @calls[last].errand == was.errand
  claim @calls[last].buttons
    == if was.can_undo() { was.buttons[..was.buttons.size - 1] } else { was.buttons }
  claim @calls[last].keystrokes
    == if was.can_undo() { was.keystrokes + [:undo] } else { was.keystrokes }
  claim @calls == old @calls or @progress().is_past((old self).progress())
  claim identical(@notebook, old @notebook) and identical(@casebook.cases, old @casebook.cases)

  // It costs the player no call, and neither wins a score nor takes one away.
  claim every errand: Errand { @calls_about(errand) == (old self).calls_about(errand) }
  claim every errand: Errand { @best(errand) == (old self).best(errand) }

  edit call = @calls[@calls.size - 1]
  if not call.can_undo() { return }

  call.edit_value(live => live.undo())
  @casebook.rewind(call.buttons.size)

  // The route that's left had been dialled already, so there's nothing new to write down.
  proof one_more_route(old @calls, @calls, :undo)
  proof dialled_on_the_way(old @calls, was.buttons, was.buttons.size - 1)
  proof no_more_moves(old @calls, @calls)
  prove not was.is_success() and not @calls[last].is_success()
}

// The fewest buttons in which the player has done this errand, or none if it's still to do.
pub fn Game.best(self, errand: Errand) -> Size? {
  claim (result is none) == every call in @calls { call.errand != errand or not call.is_success() }
  claim if result is some(score) {
    any call in @calls {
      call.errand == errand and call.is_success() and call.buttons.size == score
    }
  }

  claim every call in @calls {
    if call.errand == errand and call.is_success() {
      result is some(score) and score <= call.buttons.size
    }
  }

  successes = @calls.filter(call => call.errand == errand and call.is_success())
  successes.map(call => call.buttons.size).min()
}

// Nobody is ever shown a score that beats par.
pub proof fn no_score_is_under_par(game: Game, pars: Pars, errand: Errand) {
  claim if game.best(errand) is some(score) { pars.of_errand(errand) <= score }
}

pub fn Game.calls_about(self, errand: Errand) -> Size {
  @calls.count(call => call.errand == errand)
}

// How far a game has got. It changes whenever the game does, since even an undo adds a keystroke.
pub data Progress { calls: Size, keystrokes_in_last: Size? }

// Each change takes a game past all that it was before, so it can't be mistaken for a saved one.
spec fn Progress.is_past(self, earlier: Progress) -> Bool {
  (@calls, @keystrokes_in_last else 0) > (earlier.calls, earlier.keystrokes_in_last else 0)
}

pub fn Game.progress(self) -> Progress {
  Progress { calls: @calls.size, keystrokes_in_last: @calls.last()?.keystrokes.size }
}
