// Two copies of the game on one notebook.
import io
import sim
import system
import server/scenarios { HostProcess, main_host, read_file, start_command, wait, write_file }
import ./testing/machine {
  move, notebook_file, notebook_folder, on_machine, press, question, screen, start_game, warns,
}
import ./testing/saves { pen, save_of, six_card_calls }

test "a second copy is refused, and the first carries on" with scenarios {
  on_machine(() => {
    first = start_game()
    second = start_command("", has_terminal: true)
    expect second.wait_for_exit(10s) == 1 and screen(second).contains("the line is engaged")
    press(first, "\r2", "specially selected")
  })
}

// Removes the folder, and its lock, from under one copy of the game, and does the pen in another.
fn start_two_copies() -> (HostProcess, HostProcess) {
  write_file(notebook_file, save_of(six_card_calls))
  first = start_game()
  main_host().run_function(() => io.remove_tree(system.any_path(notebook_folder)))
  press(first, "\r13", "Not saved")
  second = start_game()
  wait(1s)
  press(second, "\r21332", "That's par")
  wait(1s)
  (first, second)
}

test "a second copy that gets past the lock doesn't save over the first one's calls"
    with scenarios {
  on_machine(() => {
    (first, second) = start_two_copies()
    expect read_file(notebook_file) == save_of(six_card_calls + pen(["13"]))
    expect not warns(first) and warns(second)

    press(second, "q", question)
    for player in [first, second] { player.type_text("q") }
    expect first.wait_for_exit(10s) == 0 and second.wait_for_exit(10s) == 1
    expect read_file(notebook_file) == save_of(six_card_calls + pen(["13"]))
  })
}

// A running game, and what it ought to know. It dials only `key`, so no two have the same calls.
data Rival {
  player: HostProcess,
  key: Char,
  dialled: Text = "",
  known: Text?,
  is_saved: Bool = true,
}

// Each gets a folder of its own to lock, but they then have the same file.
fn start_rivals(contents: Text?) -> List<Rival> {
  var rivals = List<Rival>()
  for key in "78".chars {
    if not rivals.is_empty() { move(notebook_folder, "/elsewhere") }
    if contents is some(saved) { write_file(notebook_file, saved) }
    rivals.push(Rival { player: start_game(), key, known: contents })
  }

  rivals
}

fn Rival.dial(edit self) {
  if @dialled.is_empty() { @player.type_text("\r") }
  @player.type_text("{@key}")
  @dialled.push_char(@key)
  @is_saved = false
}

type Turn = dial(is_first: Bool) | put_back(version: u8) | scribble(Text) | remove

test "whoever changes the file, a game saves just when it's missing or is as that game left it" (
  earlier_calls: Bool,
  turns: List<Turn>,
) with scenarios {
  set_time_limit(120s)
  earlier: List<Text> = if earlier_calls { ["13"] } else { [] }
  on_machine(() => {
    var rivals = start_rivals(if earlier_calls { save_of(pen(earlier)) } else { none })
    var versions: List<Text> = [save_of(pen(earlier)), save_of(six_card_calls)]
    for turn in turns.first_items(10) {
      match turn {
        :dial(is_first) => rivals[if is_first { 0 } else { 1 }].dial()
        :put_back(version) => write_file(notebook_file, versions[version % versions.size])
        :scribble(text) => write_file(notebook_file, text)
        :remove => if read_file(notebook_file) is not none { scenarios.remove_file(notebook_file) }
      }

      found = read_file(notebook_file)
      wait(600ms)
      left = read_file(notebook_file)

      // If both are free to save, either may get there first.
      var outcomes = List<Text?>()
      for edit rival in rivals {
        if not rival.is_saved and (found is none or found == rival.known) {
          its_calls = save_of(pen(earlier + [rival.dialled]))
          outcomes.push(its_calls)
          if left == its_calls {
            (rival.known, rival.is_saved) = (its_calls, true)
            versions.push(its_calls)
          }
        }
      }

      if outcomes.is_empty() { expect left == found } else { expect outcomes.has(left) }
      for rival in rivals { expect warns(rival.player) == not rival.is_saved }
    }
  })
}

test "of two copies that save at once, one is saved and the other warns" with scenarios {
  operation = each(1..=40)
  on_machine(() => {
    var rivals = start_rivals(save_of(pen(["13"])))
    (_, interruption) = sim.pause_at_file_operation(
      operation,
      1m,
      () => {
        rivals[0].player.type_text("\r7")
        wait(1s)
      },
      _ => {
        rivals[1].player.type_text("\r8")
        wait(300ms)
      },
    )

    if operation == 40 { expect interruption is none }  // So no operation was left out.
    if interruption is none { return }
    wait(1s)
    expect rivals.count(rival => warns(rival.player)) == 1
    for rival in rivals {
      expect warns(rival.player) or read_file(notebook_file) == save_of(pen(["13", "{rival.key}"]))
    }
  })
}
