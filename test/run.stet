// Types into the built program, PROGRAM, on a terminal of its own, and checks what it draws.
import exec
import io
import net
import settings
import tasks
import extra/tui

// Plays the program's output on `screen`, which is a terminal emulator, until that shows `text`.
fn wait_for(terminal: net.Conn, edit screen: tui.Pane, text: Str) {
  while not screen.frame(0).text().contains(text) {
    output = tasks.limit_waits(10s, () => terminal.next()) catch _ { none }
    _ = screen.push(output else panic("it didn't show {text}, but {screen.frame(0).text()}"))
  }
}

// Starts the game in this working folder, takes each turn by typing its keys and waiting for its
// text, and quits.
fn play(home: Path, folder: Path, turns: [(Str, Str)]) {
  program = settings.program("PROGRAM") else panic("PROGRAM isn't set")
  options = exec.Start {
    input: :terminal,
    output: :terminal,
    rows: 24,
    columns: 80,
    folder,
    settings: [
      exec.any_env("HOME", home.display()),
      exec.EnvVar { name: "XDG_STATE_HOME", value: "st" },
    ],
    input_permit: exec.any_input(),
  }

  :started(child) = exec.start(program, options) else panic("it didn't start")
  terminal = Exec.stream(child, :input) else panic("it has no terminal")
  var screen = tui.Pane.new(80, 24, 0)
  wait_for(terminal, edit screen, "Things to do")
  for (keys, expected) in turns {
    terminal.add(keys.bytes)
    wait_for(terminal, edit screen, expected)
  }

  terminal.add("q".bytes)

  // Read to the end, since it can't end while the terminal's buffer is full.
  while tasks.limit_waits(10s, () => terminal.next()) is not none {}
  if not exec.wait_for_end(child) is :exited(0) { panic("it didn't end cleanly") }
}

fn main() {
  io.with_temp_folder(home => {
    here: Path = "{home}/here"
    there: Path = "{home}/there"
    io.make_folders(here)
    io.make_folders(there)
    play(home, here, [("\r21332", "That's par.")])

    // The second run has the first one's score and notebook, though it starts somewhere else.
    play(home, there, [("", "at par"), ("ntrolley", "Imagine a card"), ("\x1b", "1 of 8 done")])
    if not io.exists("{home}/.local/state/reach-a-human-being/calls.json") {
      panic("the save isn't under HOME")
    }

    if io.exists("{here}/st") or io.exists("{there}/st") { panic("it made a relative folder") }
  })
}
