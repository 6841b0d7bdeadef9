// A file that's changed or removed during play. two_copies.tests has another game change it.
import server/scenarios {
  HostProcess, becomes_true, power_loss, read_file, set_disk_fault, wait, write_file,
}
import ./testing/console { ctrl_c, tidy }
import ./testing/machine {
  move, notebook_file, on_machine, press, question, quit, screen, start_game, warns,
}
import ./testing/saves { pen, save_of, six_card_calls }

// Starts with one saved call, copies the six card calls over it, and does the pen.
fn play_over_backup() -> HostProcess {
  write_file(notebook_file, save_of(pen(["13"])))
  player = start_game()
  write_file(notebook_file, save_of(six_card_calls))
  press(player, "\r21332", "Not saved: the file has changed")
  expect read_file(notebook_file) == save_of(six_card_calls)
  player
}

test "a backup that's restored during play is left alone, and is the next game" with scenarios {
  on_machine(() => {
    player = play_over_backup()
    press(player, "q", question)
    expect quit(player) == 1 and read_file(notebook_file) == save_of(six_card_calls)

    words = tidy(screen(start_game()))
    expect words.contains("Unblock your card 6 8") and words.contains("Return a pen 0 5")
  })
}

test "the save catches up once a changed file is moved away or changed back" with scenarios {
  is_moved = each(true, false)
  on_machine(() => {
    player = play_over_backup()
    if is_moved {
      move(notebook_file, "backup")
    } else {
      write_file(notebook_file, save_of(pen(["13"])))
    }

    expect becomes_true(1s, () => not warns(player))
    expect read_file(notebook_file) == save_of(pen(["13", "21332"]))
    expect quit(player) == 0
  })
}

test "a file is known by its contents, and Ctrl-C doesn't save over others" with scenarios {
  on_machine(() => {
    write_file(notebook_file, save_of(six_card_calls))
    player = start_game()
    write_file("twin", save_of(six_card_calls))
    move("twin", notebook_file)
    player.type_text("\r1")
    wait(1s)
    expect not warns(player) and read_file(notebook_file) == save_of(six_card_calls + pen(["1"]))

    write_file(notebook_file, "hello")
    press(player, "3", "Not saved")
    expect quit(player, ctrl_c) == 1 and read_file(notebook_file) == "hello"
  })
}

test "a call that has been saved counts as saved, whatever then happens to the file"
    with scenarios {
  left = each<Text?>(none, "hello")
  on_machine(() => {
    player = start_game()
    player.type_text("\r13")
    wait(1s)
    expect read_file(notebook_file) == save_of(pen(["13"]))

    match left {
      some(text) => write_file(notebook_file, text)
      none => scenarios.remove_file(notebook_file)
    }

    wait(1s)
    expect not warns(player)
    expect quit(player) == 0 and read_file(notebook_file) == left
    expect not player.terminal_output().contains(question)
  })
}

test "a save that fails part of the way isn't taken for somebody else's" with scenarios {
  good_syncs = each(0..=3)
  later_keys = each("", "2")
  on_machine(() => {
    write_file(notebook_file, save_of(six_card_calls))
    player = start_game()
    set_disk_fault(:error_after(good_syncs), optional: true)
    player.type_text("\r13")
    wait(1s)
    player.type_text(later_keys)
    wait(1s)
    set_disk_fault(:ok)
    expect becomes_true(1s, () => not warns(player))
    power_loss()
    expect read_file(notebook_file) == save_of(six_card_calls + pen(["13{later_keys}"]))
  })
}
