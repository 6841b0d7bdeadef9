// reach
//
// Reach a Human Being: a puzzle played on a bank's telephone menus.
import cli
import io
import screen_io { ScreenIo }
import settings
import terminal
import extra/term_ui as ui
import ./app { App }
import ./game { Game }
import ./saving
import ./view

// Reach a Human Being: find the one clerk who can help, in a bank's telephone menus.
data Options is cli.Cli {}

// How long the program has to finish after a signal such as SIGTERM.
const time_to_stop = 5s
const save_delay = 250ms

type Failure { message: LogLine }

// `saved` is how far the game in the file has got.
type State { app: App, saved: game.Progress }

fn state_folder() -> Path {
  folder = settings.path("XDG_STATE_HOME/reach-a-human-being")
    else settings.path("HOME/.local/state/reach-a-human-being")
    else fail settings.invalid("HOME", "it isn't set")
  io.make_private_folders(folder)
  folder
}

fn load(file: Path) -> Game {
  // It's the game that was in the file. Only a missing file starts a new one.
  claim if succeeds {
    saving.decode returned result or io.read failed io.Error { reason: :missing, .. }
  }

  contents = io.read(file) catch e {
    if e.reason is :missing { return Game.new() }
    fail Failure { message: "can't read the notebook: {e}" }
  }

  saving.decode(contents) catch e {
    fail Failure {
      message: "can't use {file.display()}: {e.message}. Move it away to start afresh",
    }
  }
}

fn save_changes(file: Path, edit state: State) {
  if state.saved == state.app.game.progress() { return }
  io.save(file, saving.encode(state.app.game))
  state.saved = state.app.game.progress()
}

// Play goes on after a failure, with a warning, and the save is tried again.
fn save_or_warn(file: Path, edit state: State) {
  state.app.warning = none
  save_changes(file, edit state) catch e { state.app.warning = "Not saved: {e}" }
}

fn autosave(file: Path, edit state: State) {
  if state.saved != state.app.game.progress() and ui.every("save", save_delay) {
    save_or_warn(file, edit state)
  }

  // The timer doesn't run while the game is suspended. The key is passed on, to suspend it.
  ui.intercept_keys(event => {
    if event is :key(:char('z'), :ctrl) { save_or_warn(file, edit state) }
    false
  })
}

// Takes over the terminal, runs the view until it ends, and then puts the terminal back.
fn run_on_screen(file: Path, edit state: State) -> ui.Ending {
  (ending, received) = terminal.full_screen(time_to_stop, screen => with ScreenIo = screen.io() {
    // Esc and a quick digit are two keys, since nothing here uses Alt.
    options = ui.Options { uses_alt: false }
    ui.run(edit state, options, (edit draft, edit provider) => with ui.View = edit provider {
      view.show(edit draft.app)
      autosave(file, edit draft)
    })
  })

  // If a signal stopped the program, it exits by that signal once main has returned.
  if received is some(signal) { Signals.exit_with_signal(signal) }
  ending
}

fn run() -> ui.Ending {
  folder = state_folder() catch e {
    fail Failure { message: "nowhere to keep the notebook: {e}" }
  }

  // Two copies of the game would each save over the other's calls.
  _lock = io.lock("{folder}/", 0s) catch e {
    if e.reason is :busy {
      fail Failure { message: "the line is engaged: the game is already running" }
    }

    fail Failure { message: "can't lock the notebook: {e}" }
  }

  file: Path = "{folder}/calls.json"
  loaded = load(file)
  var state = State { saved: loaded.progress(), app: App.new(loaded) }
  ending = run_on_screen(file, edit state) catch e {
    fail Failure { message: "can't use the terminal: {e}" }
  }

  save_changes(file, edit state) catch e {
    fail Failure { message: "can't save the notebook: {e}" }
  }

  ending
}

fn main() -> u8 {
  // The lock is taken before the file is read, or another copy could add to it in between.
  claim before io.read(_, _) { io.lock returned _ }

  // Nothing is saved before that, or over a file that was refused.
  claim before io.save(_, _) { io.lock returned _ }
  claim before io.save(_, _) { load returned _ }

  // The only write is `io.save`, which leaves the old file or the new one, and never a part.
  claim never uses files except [io.make_private_folders, io.lock, io.read, io.save]

  _ = cli.read<Options>("reach") catch e { return cli.report(e) }
  ending = run() catch failure { return io.report(1, "reach: {failure.message}") }
  match ending {
    :quit => 0
    :interrupted => 130  // as a shell reports Ctrl-C
  }
}
