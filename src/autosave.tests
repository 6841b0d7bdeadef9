// When the game is saved, what outlasts it, and what happens if the disk fails.
import server/scenarios { becomes_true, power_loss, read_file, set_disk_fault, wait, write_file }
import ./testing/console { ctrl_c, ctrl_z, escape, tidy }
import ./testing/machine {
  leave_full_screen, notebook_file, on_machine, press, quit, screen, start_game,
}
import ./testing/saves { pen, save_of, six_card_calls }

test "each key and each redial is saved within about a quarter of a second" with scenarios {
  on_machine(() => {
    player = start_game()
    var calls = List<Text>()
    for key in "\r13r13r".chars {
      if key is '\r' | 'r' { calls.push("") } else { calls[calls.size - 1].push_char(key) }
      player.type_text("{key}")
      wait(300ms)
      expect read_file(notebook_file) == save_of(pen(calls))
    }
  })
}

test "steady dialling doesn't put off the save" with scenarios {
  on_machine(() => {
    player = start_game()
    press(player, "\r", "Main menu")
    for pressed in 1..=12 {
      player.type_text("7")
      wait(100ms)
      if pressed < 3 { continue }
      expect read_file(notebook_file) is some(saved) and saved.count("7") >= pressed - 2
    }
  })
}

test "the last keys are saved before Ctrl-Z suspends the game" with scenarios {
  on_machine(() => {
    player = start_game()
    player.type_text("\r13{ctrl_z}")
    wait(300ms)
    expect player.terminal_output().contains(leave_full_screen)
    expect read_file(notebook_file) == save_of(pen(["13"]))
  })
}

test "a call that was rung back is saved like any other" with scenarios {
  on_machine(() => {
    player = start_game()
    press(player, "\r1r412nselected days\r", "call 3")
    wait(300ms)
    expect read_file(notebook_file) == save_of(pen(["1", "412", "1"]))
  })
}

test "an undo is saved like any key, even if the call is then as long as it was" with scenarios {
  on_machine(() => {
    player = start_game()
    var typed = ""
    player.type_text("\r")
    for keys in ["13", "u1", "2u", "u"] {
      player.type_text(keys)
      typed.add(keys)
      wait(300ms)
      expect read_file(notebook_file) == save_of(pen([typed]))
    }
  })
}

test "a dead end can be rung back and taken back, and both calls are saved" with scenarios {
  on_machine(() => {
    player = start_game()
    press(player, "\r211n", "╮╭ Sales: Welcome to Platinum")
    press(player, "\r", "call 2")
    expect screen(player).contains("The line is dead")
    press(player, "u", "Dialled 21 ")
    expect screen(player).contains("Sales: The Platinum offer")
    expect quit(player) == 0 and read_file(notebook_file) == save_of(pen(["211", "211u"]))
  })
}

test "a later run adds to the calls of an earlier one" with scenarios {
  on_machine(() => {
    for keys in ["\r13q", "q", "\r21q"] {
      player = start_game()
      expect quit(player, keys) == 0
    }

    expect read_file(notebook_file) == save_of(pen(["13", "21"]))
  })
}

test "the notebook outlasts a quit, Ctrl-C or SIGTERM in the middle of a call" with scenarios {
  how = each("q", ctrl_c, "")
  on_machine(() => {
    first = start_game()
    press(first, "\r13", "wine bar")
    if how.is_empty() { first.signal(:term) } else { first.type_text(how) }
    expect first.wait_for_exit(10s) == match how {
      "q" => 0
      console.ctrl_c => 130
      else => 143
    }

    expect first.terminal_output().contains(leave_full_screen)
    press(start_game(), "ncupboard", "wine bar")
  })
}

test "the notebook outlasts the terminal being closed" with scenarios {
  on_machine(() => {
    player = start_game()
    press(player, "\r13", "wine bar")
    player.signal(:hup)
    expect player.wait_for_exit(10s) == 129 and read_file(notebook_file) == save_of(pen(["13"]))
  })
}

test "the loose ends and the oddities are the same after a quit" with scenarios {
  on_machine(() => {
    first = start_game()
    press(first, "\r132r21332\r\r113332n\t", "20 loose ends")
    loose_ends = screen(first)
    press(first, "\tdoreen", "1 oddity")
    oddities = screen(first)
    press(first, escape, "Dialled")
    expect quit(first) == 0

    second = start_game()
    press(second, "n\t", "20 loose ends")
    expect screen(second) == loose_ends
    press(second, "\tdoreen", "1 oddity")
    expect screen(second) == oddities
  })
}

test "an undo adds no call to an old save, before or after a quit" with scenarios {
  on_machine(() => {
    write_file(notebook_file, save_of(six_card_calls))
    for keys in ["\r2139u32u\r", ""] {
      player = start_game()
      press(player, keys, "1 of 8 done")
      words = tidy(screen(player))
      expect words.contains("Return a pen 1 5 5 ★") and words.contains("Unblock your card 6 8")
      expect quit(player) == 0
    }
  })
}

test "what was heard after a key that's taken back outlasts a quit" with scenarios {
  on_machine(() => {
    first = start_game()
    expect quit(first, "\r132uuuq") == 0
    press(start_game(), "ntrolley", "Imagine a card")
  })
}

test "a signal in the middle of a save loses no key" with scenarios {
  delay = each(0..12) * 10ms
  on_machine(() => {
    write_file(notebook_file, save_of(six_card_calls))
    player = start_game()
    set_disk_fault(:slow(40ms), optional: true)
    player.type_text("\r13")
    wait(240ms + delay)
    player.signal(:term)
    expect player.wait_for_exit(10s) == 143
      and read_file(notebook_file) == save_of(six_card_calls + pen(["13"]))
    expect not screen(player).contains("can't save")
  })
}

test "a score outlasts a power cut a second later" with scenarios {
  on_machine(() => {
    press(start_game(), "\r21332", "That's par")
    wait(1s)
    power_loss()
    press(start_game(), "", "at par")
  })
}

test "a power cut in the middle of a save keeps the earlier calls" with scenarios {
  set_time_limit(120s)
  delay = each(0..30) * 10ms
  on_machine(() => {
    player = start_game()
    press(player, "\r21332", "That's par")
    wait(1s)
    set_disk_fault(:slow(20ms), optional: true)
    player.type_text("r2")
    wait(240ms + delay)
    power_loss()
    set_disk_fault(:ok)
    press(start_game(), "", "at par")
    expect [save_of(pen(["21332"])), save_of(pen(["21332", "2"]))].has(
      read_file(notebook_file) else ""
    )
  })
}

test "a full disk gets a warning, until a save succeeds" with scenarios {
  on_machine(() => {
    player = start_game()
    set_disk_fault(:full)
    press(player, "\r13", "Not saved")
    set_disk_fault(:ok)
    expect becomes_true(1s, () => not screen(player).contains("Not saved"))
    expect read_file(notebook_file) == save_of(pen(["13"]))
  })
}

test "the warning says why, even after a path as long as the usual one" with scenarios {
  on_machine(["HOME=/home/somebody"], () => {
    player = start_game()
    set_disk_fault(:full)
    press(player, "\r13", "Not saved")
    expect tidy(screen(player)).contains("the disk is full")

    set_disk_fault(:ok)
    wait(1s)
    expect read_file("/home/somebody/.local{notebook_file}") == save_of(pen(["13"]))
  })
}
