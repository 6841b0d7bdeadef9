// reach
//
// Reach a Human Being: a puzzle played on a bank's telephone menus.
import cli
import io
import screen_io { ScreenIo }
import settings
import terminal
import extra/term_ui as ui
import ./app { App }
import ./autosave { Saver, why_unsaved }
import ./escape_key { Keyboard }
import ./game { Game }
import ./quitting
import ./save_file { SaveFile }
import ./saving
import ./view

// Reach a Human Being: find the one clerk who can help, in a bank's telephone menus.
data Options is cli.Cli {}

// How long the program has to finish after a signal such as SIGTERM.
const time_to_stop = 5s

type Failure { message: LogLine }

type State { app: App, saver: Saver }

// A relative XDG_STATE_HOME is ignored, or each working folder would have its own notebook.
fn xdg_folder() -> Path? {
  folder = try settings.path("XDG_STATE_HOME/reach-a-human-being")
  if folder.display().starts_with("/") { folder } else { none }
}

fn state_folder() -> Path {
  folder = xdg_folder()
    else settings.path("HOME/.local/state/reach-a-human-being")
    else fail settings.invalid("HOME", "it isn't set")
  io.make_private_folders(folder)
  folder
}

fn load(edit file: SaveFile) -> Game {
  // It's the game that was in the file. Only a missing file starts a new one.
  claim if succeeds {
    saving.decode returned result or io.read failed io.Error { reason: :missing, .. }
  }

  contents = file.read() catch e {
    if e.reason is :missing { return Game.new() }
    fail Failure { message: "can't read the notebook: {e}" }
  }

  saving.decode(contents) catch e {
    fail Failure {
      message: "can't use {file.path.display()}: {e.message}. Move it away to start afresh",
    }
  }
}

// Takes over the terminal, runs the view until it ends, and then puts the terminal back.
fn run_on_screen(edit state: State) -> ui.Ending {
  (ending, received) = terminal.full_screen(time_to_stop, screen => with ScreenIo = screen.io() {
    with ScreenIo = Keyboard {} {
      ui.run(edit state, (edit draft, edit provider) => with ui.View = edit provider {
        if view.show(edit draft.app) { quitting.quit_or_ask(edit draft.app, edit draft.saver) }
        autosave.keep_up(edit draft.app, edit draft.saver)
        quitting.withdraw_question_if_saved(edit draft.app, draft.saver)
      })
    }
  })

  // If a signal stopped the program, it exits by that signal once main has returned.
  if received is some(signal) { Signals.exit_with_signal(signal) }
  ending
}

fn run() -> ui.Ending {
  folder = state_folder() catch e {
    fail Failure { message: "nowhere to keep the notebook: {e}" }
  }

  // Of two copies of the game, only one could save its calls.
  _lock = io.lock("{folder}/", 0s) catch e {
    if e.reason is :busy {
      fail Failure { message: "the line is engaged: the game is already running" }
    }

    fail Failure { message: "can't lock the notebook: {e}" }
  }

  var file = SaveFile.new("{folder}/calls.json")
  loaded = load(edit file)
  var state = State { saver: Saver.new(file, loaded), app: App.new(loaded) }
  ending = run_on_screen(edit state) catch e {
    fail Failure { message: "can't use the terminal: {e}" }
  }

  state.saver.save_changes(state.app.game) catch e {
    fail Failure { message: "can't save the notebook: {why_unsaved(e)}" }
  }

  ending
}

pub fn main() -> u8 {
  // The lock is taken before the file is read, or another copy could add to it in between.
  claim before io.read(_, _) { io.lock returned _ }

  // Nothing is saved before that, or over a file that was refused.
  claim before io.update(_, _, _, _) { io.lock returned _ }
  claim before io.update(_, _, _, _) { load returned _ }

  // The only write is `io.update`, which leaves the old file or the new one, and never a part. It's
  // only called by way of the check that the file hasn't changed.
  claim never uses files except [io.make_private_folders, io.lock, io.read, io.update]
  claim never uses io.update except [SaveFile.write]

  // No screen can quit without that function's check for unsaved calls.
  claim never uses ui.quit except [quitting.quit_or_ask]

  _ = cli.read<Options>("reach") catch e { return cli.report(e) }
  ending = run() catch failure { return io.report(1, "reach: {failure.message}") }
  match ending {
    :quit => 0
    :interrupted => 130  // as a shell reports Ctrl-C
  }
}
