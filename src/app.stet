// The state of the interface, and what the player can do to it.
import ./call { Call, is_one_call }
import ./errands { Errand }
import ./game { Game }
import ./keypad { Button }
import ./parts { Part }

pub type Screen = errands | call

// The notebook, while it's open. `selected` is a position among the entries that match the query.
pub data Reading { part: Part = :pages, query: Text = "", selected: Size = 0 }

// What can be in front of a screen. It takes the keys, so there's never more than one.
pub type Front = notebook(Reading) | hints(shown: Size) | quit_question

pub data App {
  game: Game,
  errand: Errand,
  screen: Screen = :errands,
  front: Front? = none,
  warning: Text? = none,
  question_withdrawn_at: MonotonicTime? = none,  // when the quit question last went by itself
}

fn first_to_do(game: Game) -> Errand? {
  Errand.all.first_where(errand => game.best(errand) is none)
}

pub fn App.new(take game: Game) -> App {
  errand = first_to_do(game) else :pen
  App { game, errand }
}

pub fn App.par(self) -> Size { errands.pars.of_errand(@errand) }

pub fn App.latest_call(self) -> read Call { @game.calls.last() else panic("nobody has rung yet") }

pub fn App.ring(edit self) {
  @game.ring(@errand)
  @screen = :call
}

// Closes the notebook and redials. It doesn't use `hang_up`, which could change the errand.
pub fn App.ring_back(edit self, route: [Button]) {
  // There's one more call, about the same errand and with just these keys, and it's on the screen.
  spec last = (old @game.calls).size
  claim @game.calls.size == last + 1 and @game.calls[..last] == old @game.calls
  claim @game.calls[last].errand == old @errand and @errand == old @errand
  claim if is_one_call(route) { @game.calls[last].buttons == route }
  claim @screen is :call and @front is none

  @front = none
  @ring()
  for button in route { @game.press(button) }
}

// After a success, the next errand is selected.
pub fn App.hang_up(edit self) {
  if @latest_call().is_success() and first_to_do(@game) is some(next) { @errand = next }
  @screen = :errands
}

// What Esc does: it leaves whatever is in front.
pub fn App.escape(edit self) {
  if @front is not none { @front = none } else if @screen is :call { @hang_up() }
}

// During a call, it opens at the page for where the call has got to.
pub fn App.open_notebook(edit self) {
  var reading = Reading {}
  if @screen is :call {
    here = @latest_call().place()
    reading.selected = @game.notebook.pages().find_where(page => page.recording.place == here)
      else panic("what's heard is always in the notebook")
  }

  @front = :notebook(reading)
}
