// Runs the real main on a simulated machine, where waiting takes no time.
import io
import system
import extra/tui
import server/scenarios { HostProcess, becomes_true, main_host, start_command, wait }
import ../main

pub const notebook_folder = "/state/reach-a-human-being"
pub const notebook_file = "/state/reach-a-human-being/calls.json"
pub const question = "Quitting will lose calls that haven't been saved."
pub const leave_full_screen = "\x1b[?1049l"

pub fn on_machine(variables: [Str] = ["XDG_STATE_HOME=/state"], scene: fn()) {
  scenarios.run(main.main, autostart: false, settings: variables, scene)
}

pub fn move(from: Str, to: Str) {
  main_host().run_function(() => io.rename(system.any_path(from), system.any_path(to)))
}

pub fn start_game() -> HostProcess {
  player = start_command("", has_terminal: true)
  press(player, "", "Things to do")
  player
}

pub fn screen(player: HostProcess) -> Text {
  var pane = tui.Pane.new(80, 24, 0)
  _ = pane.push(player.terminal_output().bytes)
  pane.frame(0).text()
}

pub fn warns(player: HostProcess) -> Bool { screen(player).contains("Not saved") }
pub fn asks(player: HostProcess) -> Bool { screen(player).contains(question) }

// Types the keys, and waits for the screen to show the text.
pub fn press(player: HostProcess, keys: Str, expected: Str) {
  player.type_text(keys)
  expect becomes_true(1s, () => screen(player).contains(expected))
}

// Types the keys, waits until an Esc at their end can't be the start of another key, and returns
// the screen.
pub fn settle(player: HostProcess, keys: Str) -> Text {
  player.type_text(keys)
  wait(100ms)
  screen(player)
}

// Types the keys, and returns the exit code, or none if the game is still running.
pub fn quit(player: HostProcess, keys: Str = "q") -> Int? {
  player.type_text(keys)
  player.wait_for_exit(10s)
}
