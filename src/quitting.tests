// What q does when some calls can't be saved.
import sim
import server/scenarios { HostProcess, becomes_true, read_file, set_disk_fault, wait, write_file }
import ./testing/console { backspace, click, ctrl_c, down, escape }
import ./testing/machine {
  asks, move, notebook_file, notebook_folder, on_machine, press, question, quit, screen, start_game,
  warns,
}
import ./testing/saves { pen, save_of, six_card_calls }

// Starts with the six card calls, and dials 21 with their folder moved away.
fn play_without_folder() -> HostProcess {
  write_file(notebook_file, save_of(six_card_calls))
  player = start_game()
  move(notebook_folder, "/elsewhere")
  press(player, "\r21", "Not saved")
  player
}

test "quitting with the notebook unsaved is a failure" with scenarios {
  on_machine(() => {
    player = start_game()
    set_disk_fault(:full)
    press(player, "\r1q", question)
    expect quit(player) == 1 and screen(player).contains("can't save the notebook")
  })
}

test "q asks before it loses a call, until Esc or until the save catches up" with scenarios {
  on_machine(() => {
    player = play_without_folder()
    before = screen(player)
    expect ["The Platinum offer", "call 1", "Dialled 21 "].all(text => before.contains(text))

    press(player, "q", question)
    asking = screen(player)
    expect warns(player) and asking.contains("q quit anyway  escape keep playing")
    for key in "3ur*{backspace}nh\r\t".chars {
      player.type_text("{key}")
      wait(100ms)
      expect screen(player) == asking
    }

    player.type_text(escape)
    expect becomes_true(1s, () => screen(player) == before)

    press(player, "q", question)
    move("/elsewhere", notebook_folder)
    expect becomes_true(1s, () => not asks(player) and not warns(player))
    expect player.exit_code() is none
    expect quit(player) == 0 and read_file(notebook_file) == save_of(six_card_calls + pen(["21"]))
  })
}

test "q asks among the errands too, and the score outlasts the question" with scenarios {
  on_machine(() => {
    player = play_without_folder()
    press(player, "332\r", "1 of 8 done")
    before = screen(player)
    press(player, "q", question)
    player.type_text("{down}\r{click(9, 8)}")
    wait(100ms)
    player.type_text(escape)
    expect becomes_true(1s, () => screen(player) == before)

    move("/elsewhere", notebook_folder)
    expect quit(player) == 0
      and read_file(notebook_file) == save_of(six_card_calls + pen(["21332"]))
  })
}

test "the second q tries the save once more" with scenarios {
  on_machine(() => {
    player = play_without_folder()
    press(player, "q", question)
    move("/elsewhere", notebook_folder)
    expect quit(player) == 0 and read_file(notebook_file) == save_of(six_card_calls + pen(["21"]))
  })
}

test "Ctrl-C and signals neither ask nor wait for an answer" with scenarios {
  is_asking = each(false, true)
  is_signal = each(false, true)
  on_machine(() => {
    player = play_without_folder()
    if is_asking { press(player, "q", question) }
    if is_signal { player.signal(:term) } else { player.type_text(ctrl_c) }
    expect player.wait_for_exit(10s) == if is_signal { 143 } else { 1 }
    expect player.terminal_output().contains(question) == is_asking
  })
}

test "Esc and a quick digit answer the question, and then dial" with scenarios {
  on_machine(() => {
    player = start_game()
    player.type_text("\r13")
    wait(1s)
    write_file(notebook_file, "")
    press(player, "2", "Not saved")
    press(player, "q", question)
    press(player, "{escape}3", "Dialled 1323 ")
    expect ["Everyday banking", "call 1"].all(text => screen(player).contains(text))
    expect warns(player) and not asks(player)

    expect quit(player, ctrl_c) == 1 and read_file(notebook_file) == ""
  })
}

test "an Esc that answers the question doesn't hang up, even as the save catches up"
    with scenarios {
  set_time_limit(120s)
  delay = each(0..20) * 20ms
  on_machine(() => {
    player = play_without_folder()
    press(player, "q", question)
    set_disk_fault(:slow(60ms))
    move("/elsewhere", notebook_folder)
    wait(delay)
    if asks(player) { player.type_text(escape) }
    wait(1s)
    expect screen(player).contains("Dialled 21 ") and not asks(player) and not warns(player)
    press(player, escape, "Things to do")
  })
}

type Trouble = full_disk | changed_file | moved_folder

// `kept` is what the file holds while there's no trouble.
fn set_trouble(trouble: Trouble, is_on: Bool, kept: Str) {
  match trouble {
    :full_disk => set_disk_fault(if is_on { :full } else { :ok }, optional: true)
    :changed_file => write_file(notebook_file, if is_on { "hello" } else { kept })
    :moved_folder if is_on => move(notebook_folder, "/elsewhere")
    :moved_folder => move("/elsewhere", notebook_folder)
  }
}

// Actions come 97 ms apart, so q often has to make its own save. A save begins some multiple of
// 250 ms after an earlier action, and none of the next 14 is within 10 ms of that. Otherwise it
// could finish between a look at the screen or the file and the action that relies on it.
fn wait_for_slot(started: MonotonicTime, slot: Int) {
  elapsed = (Clock.monotonic() - started).ms()
  wait(Duration.from_ms((97 * slot - elapsed).floor_mod(250)))
}

type Action = dial | redial | toggle_trouble | pause | quit | back_out

test "whenever it's pressed, q saves every call or else asks first" (
  trouble: Trouble,
  starts_in_trouble: Bool,
  actions: List<Action>,
) with scenarios {
  set_time_limit(120s)

  // The times have to be exact, for `wait_for_slot`.
  sim.set_max_delay(0ms)
  on_machine(() => {
    var kept = save_of([]), calls: List<Text> = [""], is_in_trouble = starts_in_trouble
    write_file(notebook_file, kept)
    player = start_game()
    if is_in_trouble { set_trouble(trouble, true, kept) }
    player.type_text("\r")
    started = Clock.monotonic()
    for at, action in actions.first_items(12) + [:quit, :quit] {
      wait_for_slot(started, at + 1)
      if not is_in_trouble {
        kept = read_file(notebook_file) else panic("the save has gone")
      }

      was_asking = asks(player)
      match action {
        :dial => {
          player.type_text("7")
          if not was_asking { calls[calls.size - 1].push('7') }
        }
        :redial => {
          player.type_text("r")
          if not was_asking { calls.push("") }
        }
        :toggle_trouble => {
          is_in_trouble = not is_in_trouble
          set_trouble(trouble, is_in_trouble, kept)
        }
        :pause => wait(250ms)
        :back_out => if was_asking { player.type_text(escape) }
        :quit => {
          player.type_text("q")
          exit_code = player.wait_for_exit(1s)
          if not is_in_trouble {
            expect exit_code == 0 and read_file(notebook_file) == save_of(pen(calls))
          } else if kept == save_of(pen(calls)) {
            expect exit_code == 0
          } else if was_asking {
            expect exit_code == 1
          } else {
            expect exit_code is none and asks(player)
          }

          if exit_code is not none { break }
        }
      }
    }
  })
}
