// These tests run the real main on a simulated machine, where waiting takes no time.
import io
import sim
import system
import server/scenarios {
  HostProcess, becomes_true, main_host, power_loss, read_file, run_command, set_disk_fault,
  start_command, wait, write_file,
}
import ./errands { Errand }
import ./testing/machine {
  asks, leave_full_screen, move, notebook_file, notebook_folder, on_machine, press, question, quit,
  screen, settle, start_game, warns,
}
import ./testing/saves { about, pen, save_of, six_card_calls }
import ./tour

test "the notebook outlasts a quit, Ctrl-C or SIGTERM in the middle of a call" with scenarios {
  how = each("q", "\x03", "")
  on_machine(() => {
    first = start_game()
    press(first, "\r13", "wine bar")
    if how.is_empty() { first.signal(:term) } else { first.type_text(how) }
    expect first.wait_for_exit(10s) == match how {
      "q" => 0
      "\x03" => 130
      else => 143
    }

    expect first.terminal_output().contains(leave_full_screen)
    press(start_game(), "ncupboard", "wine bar")
  })
}

test "a score outlasts a power cut a second later" with scenarios {
  on_machine(() => {
    press(start_game(), "\r21332", "That's par")
    wait(1s)
    power_loss()
    press(start_game(), "", "at par")
  })
}

test "the notebook outlasts the terminal being closed" with scenarios {
  on_machine(() => {
    player = start_game()
    press(player, "\r13", "wine bar")
    player.signal(:hup)
    expect player.wait_for_exit(10s) == 129 and read_file(notebook_file) == save_of(pen(["13"]))
  })
}

test "each key and each redial is saved within about a quarter of a second" with scenarios {
  on_machine(() => {
    player = start_game()
    var calls = List<Text>()
    for key in "\r13r13r".chars {
      if key is '\r' | 'r' { calls.push("") } else { calls[calls.size - 1].push_char(key) }
      player.type_text("{key}")
      wait(300ms)
      expect read_file(notebook_file) == save_of(pen(calls))
    }
  })
}

test "steady dialling doesn't put off the save" with scenarios {
  on_machine(() => {
    player = start_game()
    press(player, "\r", "Main menu")
    for pressed in 1..=12 {
      player.type_text("7")
      wait(100ms)
      if pressed < 3 { continue }
      expect read_file(notebook_file) is some(saved) and saved.count("7") >= pressed - 2
    }
  })
}

test "the last keys are saved before Ctrl-Z suspends the game" with scenarios {
  on_machine(() => {
    player = start_game()
    player.type_text("\r13\x1a")
    wait(300ms)
    expect player.terminal_output().contains(leave_full_screen)
    expect read_file(notebook_file) == save_of(pen(["13"]))
  })
}

test "a later run adds to the calls of an earlier one" with scenarios {
  on_machine(() => {
    for keys in ["\r13q", "q", "\r21q"] {
      player = start_game()
      expect quit(player, keys) == 0
    }

    expect read_file(notebook_file) == save_of(pen(["13", "21"]))
  })
}

test "a call that was rung back is saved like any other" with scenarios {
  on_machine(() => {
    player = start_game()
    press(player, "\r1r412nselected days\r", "call 3")
    wait(300ms)
    expect read_file(notebook_file) == save_of(pen(["1", "412", "1"]))
  })
}

test "the loose ends and the oddities are the same after a quit" with scenarios {
  on_machine(() => {
    first = start_game()
    press(first, "\r132r21332\r\r113332n\t", "20 loose ends")
    loose_ends = screen(first)
    press(first, "\tdoreen", "1 oddity")
    oddities = screen(first)
    press(first, "\x1b", "Dialled")
    expect quit(first) == 0

    second = start_game()
    press(second, "n\t", "20 loose ends")
    expect screen(second) == loose_ends
    press(second, "\tdoreen", "1 oddity")
    expect screen(second) == oddities
  })
}

test "an undo adds no call to an old save, before or after a quit" with scenarios {
  on_machine(() => {
    write_file(notebook_file, save_of(six_card_calls))
    for keys in ["\r2139u32u\r", ""] {
      player = start_game()
      press(player, keys, "1 of 8 done")
      words = screen(player).words().list().join(" ")
      expect words.contains("Return a pen 1 5 5 ★") and words.contains("Unblock your card 6 8")
      expect quit(player) == 0
    }
  })
}

test "an undo is saved like any key, even if the call is then as long as it was" with scenarios {
  on_machine(() => {
    player = start_game()
    var typed = ""
    player.type_text("\r")
    for keys in ["13", "u1", "2u", "u"] {
      player.type_text(keys)
      typed.add(keys)
      wait(300ms)
      expect read_file(notebook_file) == save_of(pen([typed]))
    }
  })
}

test "what was heard after a key that's taken back outlasts a quit" with scenarios {
  on_machine(() => {
    first = start_game()
    expect quit(first, "\r132uuuq") == 0
    press(start_game(), "ntrolley", "Imagine a card")
  })
}

test "a second copy is refused, and the first carries on" with scenarios {
  on_machine(() => {
    first = start_game()
    second = start_command("", has_terminal: true)
    expect second.wait_for_exit(10s) == 1 and screen(second).contains("the line is engaged")
    press(first, "\r2", "specially selected")
  })
}

test "a damaged file is left alone" with scenarios {
  on_machine(() => {
    write_file(notebook_file, "shopping list")
    result = run_command("")
    expect result.exit_code == 1 and result.stderr.contains("it's damaged")
    expect read_file(notebook_file) == "shopping list"
  })
}

test "a file from another edition is left alone" with scenarios {
  contents = save_of(pen(["13"]), edition: each(0, 2))
  on_machine(() => {
    write_file(notebook_file, contents)
    player = start_command("", has_terminal: true)
    expect quit(player, "\r2q") == 1 and player.terminal_output().contains("another edition")
    expect read_file(notebook_file) == contents
  })
}

test "a file that can't be read isn't taken for a new game" with scenarios {
  on_machine(() => {
    write_file("{notebook_file}/in the way", "")
    result = run_command("")
    expect result.exit_code == 1 and result.stderr.contains("can't read the notebook")
  })
}

test "a power cut in the middle of a save keeps the earlier calls" with scenarios {
  set_time_limit(120s)
  delay = each(0..30) * 10ms
  on_machine(() => {
    player = start_game()
    press(player, "\r21332", "That's par")
    wait(1s)
    set_disk_fault(:slow(20ms), optional: true)
    player.type_text("r2")
    wait(240ms + delay)
    power_loss()
    set_disk_fault(:ok)
    press(start_game(), "", "at par")
    expect [save_of(pen(["21332"])), save_of(pen(["21332", "2"]))].has(
      read_file(notebook_file) else ""
    )
  })
}

test "a full disk gets a warning, until a save succeeds" with scenarios {
  on_machine(() => {
    player = start_game()
    set_disk_fault(:full)
    press(player, "\r13", "Not saved")
    set_disk_fault(:ok)
    expect becomes_true(1s, () => not screen(player).contains("Not saved"))
    expect read_file(notebook_file) == save_of(pen(["13"]))
  })
}

test "the warning says why, even after a path as long as the usual one" with scenarios {
  on_machine(["HOME=/home/somebody"], () => {
    player = start_game()
    set_disk_fault(:full)
    press(player, "\r13", "Not saved")
    expect screen(player).words().list().join(" ").contains("the disk is full")

    set_disk_fault(:ok)
    wait(1s)
    expect read_file("/home/somebody/.local{notebook_file}") == save_of(pen(["13"]))
  })
}

test "quitting with the notebook unsaved is a failure" with scenarios {
  on_machine(() => {
    player = start_game()
    set_disk_fault(:full)
    press(player, "\r1q", question)
    expect quit(player) == 1 and screen(player).contains("can't save the notebook")
  })
}

test "it says so if there's no terminal" with scenarios {
  on_machine(() => {
    result = run_command("")
    expect result.exit_code == 1 and result.stderr.contains("can't use the terminal")
  })
}

// Starts with one saved call, copies the six card calls over it, and does the pen.
fn play_over_backup() -> HostProcess {
  write_file(notebook_file, save_of(pen(["13"])))
  player = start_game()
  write_file(notebook_file, save_of(six_card_calls))
  press(player, "\r21332", "Not saved: the file has changed")
  expect read_file(notebook_file) == save_of(six_card_calls)
  player
}

test "a backup that's restored during play is left alone, and is the next game" with scenarios {
  on_machine(() => {
    player = play_over_backup()
    press(player, "q", question)
    expect quit(player) == 1 and read_file(notebook_file) == save_of(six_card_calls)

    words = screen(start_game()).words().list().join(" ")
    expect words.contains("Unblock your card 6 8") and words.contains("Return a pen 0 5")
  })
}

test "the save catches up once a changed file is moved away or changed back" with scenarios {
  is_moved = each(true, false)
  on_machine(() => {
    player = play_over_backup()
    if is_moved {
      move(notebook_file, "backup")
    } else {
      write_file(notebook_file, save_of(pen(["13"])))
    }

    expect becomes_true(1s, () => not warns(player))
    expect read_file(notebook_file) == save_of(pen(["13", "21332"]))
    expect quit(player) == 0
  })
}

test "a file is known by its contents, and Ctrl-C doesn't save over others" with scenarios {
  on_machine(() => {
    write_file(notebook_file, save_of(six_card_calls))
    player = start_game()
    write_file("twin", save_of(six_card_calls))
    move("twin", notebook_file)
    player.type_text("\r1")
    wait(1s)
    expect not warns(player) and read_file(notebook_file) == save_of(six_card_calls + pen(["1"]))

    write_file(notebook_file, "hello")
    press(player, "3", "Not saved")
    expect quit(player, "\x03") == 1 and read_file(notebook_file) == "hello"
  })
}

// Removes the folder, and its lock, from under one copy of the game, and does the pen in another.
fn start_two_copies() -> (HostProcess, HostProcess) {
  write_file(notebook_file, save_of(six_card_calls))
  first = start_game()
  main_host().run_function(() => io.remove_tree(system.any_path(notebook_folder)))
  press(first, "\r13", "Not saved")
  second = start_game()
  wait(1s)
  press(second, "\r21332", "That's par")
  wait(1s)
  (first, second)
}

test "a second copy that gets past the lock doesn't save over the first one's calls"
    with scenarios {
  on_machine(() => {
    (first, second) = start_two_copies()
    expect read_file(notebook_file) == save_of(six_card_calls + pen(["13"]))
    expect not warns(first) and warns(second)

    press(second, "q", question)
    for player in [first, second] { player.type_text("q") }
    expect first.wait_for_exit(10s) == 0 and second.wait_for_exit(10s) == 1
    expect read_file(notebook_file) == save_of(six_card_calls + pen(["13"]))
  })
}

// A running game, and what it ought to know. It dials only `key`, so no two have the same calls.
data Rival {
  player: HostProcess,
  key: Char,
  dialled: Text = "",
  known: Text?,
  is_saved: Bool = true,
}

type Turn = dial(is_first: Bool) | put_back(version: u8) | scribble(Text) | remove

// Each gets a folder of its own to lock, but they then have the same file.
fn start_rivals(contents: Text?) -> List<Rival> {
  var rivals = List<Rival>()
  for key in "78".chars {
    if not rivals.is_empty() { move(notebook_folder, "/elsewhere") }
    if contents is some(saved) { write_file(notebook_file, saved) }
    rivals.push(Rival { player: start_game(), key, known: contents })
  }

  rivals
}

fn Rival.dial(edit self) {
  if @dialled.is_empty() { @player.type_text("\r") }
  @player.type_text("{@key}")
  @dialled.push_char(@key)
  @is_saved = false
}

test "whoever changes the file, a game saves just when it's missing or is as that game left it" (
  earlier_calls: Bool,
  turns: List<Turn>,
) with scenarios {
  set_time_limit(120s)
  earlier: List<Text> = if earlier_calls { ["13"] } else { [] }
  on_machine(() => {
    var rivals = start_rivals(if earlier_calls { save_of(pen(earlier)) } else { none })
    var versions: List<Text> = [save_of(pen(earlier)), save_of(six_card_calls)]
    for turn in turns.first_items(10) {
      match turn {
        :dial(is_first) => rivals[if is_first { 0 } else { 1 }].dial()
        :put_back(version) => write_file(notebook_file, versions[version % versions.size])
        :scribble(text) => write_file(notebook_file, text)
        :remove => if read_file(notebook_file) is not none { scenarios.remove_file(notebook_file) }
      }

      found = read_file(notebook_file)
      wait(600ms)
      left = read_file(notebook_file)

      // If both are free to save, either may get there first.
      var outcomes = List<Text?>()
      for edit rival in rivals {
        if not rival.is_saved and (found is none or found == rival.known) {
          its_calls = save_of(pen(earlier + [rival.dialled]))
          outcomes.push(its_calls)
          if left == its_calls {
            (rival.known, rival.is_saved) = (its_calls, true)
            versions.push(its_calls)
          }
        }
      }

      if outcomes.is_empty() { expect left == found } else { expect outcomes.has(left) }
      for rival in rivals { expect warns(rival.player) == not rival.is_saved }
    }
  })
}

test "of two copies that save at once, one is saved and the other warns" with scenarios {
  operation = each(1..=40)
  on_machine(() => {
    var rivals = start_rivals(save_of(pen(["13"])))
    (_, interruption) = sim.pause_at_file_operation(
      operation,
      1m,
      () => {
        rivals[0].player.type_text("\r7")
        wait(1s)
      },
      _ => {
        rivals[1].player.type_text("\r8")
        wait(300ms)
      },
    )

    if operation == 40 { expect interruption is none }  // So no operation was left out.
    if interruption is none { return }
    wait(1s)
    expect rivals.count(rival => warns(rival.player)) == 1
    for rival in rivals {
      expect warns(rival.player) or read_file(notebook_file) == save_of(pen(["13", "{rival.key}"]))
    }
  })
}

test "a save that fails part of the way isn't taken for somebody else's" with scenarios {
  good_syncs = each(0..=3)
  later_keys = each("", "2")
  on_machine(() => {
    write_file(notebook_file, save_of(six_card_calls))
    player = start_game()
    set_disk_fault(:error_after(good_syncs), optional: true)
    player.type_text("\r13")
    wait(1s)
    player.type_text(later_keys)
    wait(1s)
    set_disk_fault(:ok)
    expect becomes_true(1s, () => not warns(player))
    power_loss()
    expect read_file(notebook_file) == save_of(six_card_calls + pen(["13{later_keys}"]))
  })
}

test "a signal in the middle of a save loses no key" with scenarios {
  delay = each(0..12) * 10ms
  on_machine(() => {
    write_file(notebook_file, save_of(six_card_calls))
    player = start_game()
    set_disk_fault(:slow(40ms), optional: true)
    player.type_text("\r13")
    wait(240ms + delay)
    player.signal(:term)
    expect player.wait_for_exit(10s) == 143
      and read_file(notebook_file) == save_of(six_card_calls + pen(["13"]))
    expect not screen(player).contains("can't save")
  })
}

// Starts with the six card calls, and dials 21 with their folder moved away.
fn play_without_folder() -> HostProcess {
  write_file(notebook_file, save_of(six_card_calls))
  player = start_game()
  move(notebook_folder, "/elsewhere")
  press(player, "\r21", "Not saved")
  player
}

test "q asks before it loses a call, until Esc or until the save catches up" with scenarios {
  on_machine(() => {
    player = play_without_folder()
    before = screen(player)
    expect ["The Platinum offer", "call 1", "Dialled 21 "].all(text => before.contains(text))

    press(player, "q", question)
    asking = screen(player)
    expect warns(player) and asking.contains("q quit anyway  escape keep playing")
    for key in "3ur*\x7fnh\r\t".chars {
      player.type_text("{key}")
      wait(100ms)
      expect screen(player) == asking
    }

    player.type_text("\x1b")
    expect becomes_true(1s, () => screen(player) == before)

    press(player, "q", question)
    move("/elsewhere", notebook_folder)
    expect becomes_true(1s, () => not asks(player) and not warns(player))
    expect player.exit_code() is none
    expect quit(player) == 0 and read_file(notebook_file) == save_of(six_card_calls + pen(["21"]))
  })
}

test "the second q tries the save once more" with scenarios {
  on_machine(() => {
    player = play_without_folder()
    press(player, "q", question)
    move("/elsewhere", notebook_folder)
    expect quit(player) == 0 and read_file(notebook_file) == save_of(six_card_calls + pen(["21"]))
  })
}

test "Ctrl-C and signals neither ask nor wait for an answer" with scenarios {
  is_asking = each(false, true)
  is_signal = each(false, true)
  on_machine(() => {
    player = play_without_folder()
    if is_asking { press(player, "q", question) }
    if is_signal { player.signal(:term) } else { player.type_text("\x03") }
    expect player.wait_for_exit(10s) == if is_signal { 143 } else { 1 }
    expect player.terminal_output().contains(question) == is_asking
  })
}

type Trouble = full_disk | changed_file | moved_folder

// `kept` is what the file holds while there's no trouble.
fn set_trouble(trouble: Trouble, is_on: Bool, kept: Str) {
  match trouble {
    :full_disk => set_disk_fault(if is_on { :full } else { :ok }, optional: true)
    :changed_file => write_file(notebook_file, if is_on { "hello" } else { kept })
    :moved_folder if is_on => move(notebook_folder, "/elsewhere")
    :moved_folder => move("/elsewhere", notebook_folder)
  }
}

// Actions come 97 ms apart, so q often has to make its own save. A save begins some multiple of
// 250 ms after an earlier action, and none of the next 14 is within 10 ms of that. Otherwise it
// could finish between a look at the screen or the file and the action that relies on it.
fn wait_for_slot(started: MonotonicTime, slot: Int) {
  elapsed = (Clock.monotonic() - started).ms()
  wait(Duration.from_ms((97 * slot - elapsed).floor_mod(250)))
}

type Action = dial | redial | toggle_trouble | pause | quit | back_out

test "whenever it's pressed, q saves every call or else asks first" (
  trouble: Trouble,
  starts_in_trouble: Bool,
  actions: List<Action>,
) with scenarios {
  set_time_limit(120s)

  // The times have to be exact, for `wait_for_slot`.
  sim.set_max_delay(0ms)
  on_machine(() => {
    var kept = save_of([]), calls: List<Text> = [""], is_in_trouble = starts_in_trouble
    write_file(notebook_file, kept)
    player = start_game()
    if is_in_trouble { set_trouble(trouble, true, kept) }
    player.type_text("\r")
    started = Clock.monotonic()
    for at, action in actions.first_items(12) + [:quit, :quit] {
      wait_for_slot(started, at + 1)
      if not is_in_trouble {
        kept = read_file(notebook_file) else panic("the save has gone")
      }

      was_asking = asks(player)
      match action {
        :dial => {
          player.type_text("7")
          if not was_asking { calls[calls.size - 1].push('7') }
        }
        :redial => {
          player.type_text("r")
          if not was_asking { calls.push("") }
        }
        :toggle_trouble => {
          is_in_trouble = not is_in_trouble
          set_trouble(trouble, is_in_trouble, kept)
        }
        :pause => wait(250ms)
        :back_out => if was_asking { player.type_text("\x1b") }
        :quit => {
          player.type_text("q")
          exit_code = player.wait_for_exit(1s)
          if not is_in_trouble {
            expect exit_code == 0 and read_file(notebook_file) == save_of(pen(calls))
          } else if kept == save_of(pen(calls)) {
            expect exit_code == 0
          } else if was_asking {
            expect exit_code == 1
          } else {
            expect exit_code is none and asks(player)
          }

          if exit_code is not none { break }
        }
      }
    }
  })
}

test "q asks among the errands too, and the score outlasts the question" with scenarios {
  on_machine(() => {
    player = play_without_folder()
    press(player, "332\r", "1 of 8 done")
    before = screen(player)
    press(player, "q", question)
    player.type_text("\x1b[B\r\x1b[<0;10;9M")  // Down, Enter and a click
    wait(100ms)
    player.type_text("\x1b")
    expect becomes_true(1s, () => screen(player) == before)

    move("/elsewhere", notebook_folder)
    expect quit(player) == 0
      and read_file(notebook_file) == save_of(six_card_calls + pen(["21332"]))
  })
}

fn search_after(player: HostProcess, keys: Str) -> Text {
  (_, some(search)) = settle(player, keys).lines()[0].cut_text("Oddities") else {
    panic("the notebook has closed: {screen(player)}")
  }

  search.trim()
}

test "Alt edits the search by words, and leaves the call alone" with scenarios {
  alt_backspace = each("\x1b\x7f", "\x1b\x08")
  on_machine(() => {
    player = start_game()
    call = settle(player, "\r13")
    expect ["Your local branch", "call 1", "Dialled 13 "].all(text => call.contains(text))

    placeholder = search_after(player, "n")
    expect search_after(player, "local branch{alt_backspace}") == "local"
    expect search_after(player, "x") == "local x"
    expect search_after(player, "\x7f{alt_backspace}") == placeholder
    expect search_after(player, "local branch\x1bbx") == "local xbranch"
    expect search_after(player, "\x1bf\x1br\x1bqy") == "local xbranchy"
    expect settle(player, "\x1b") == call
    for keys in [alt_backspace, "\x1bb", "\x1bu"] { expect settle(player, keys) == call }
  })
}

test "Esc and a quick digit are two keys, and so are Esc and a slow Backspace" with scenarios {
  on_machine(() => {
    player = start_game()
    press(player, "\r13n", "Notebook")
    press(player, "\x1b2", "Dialled 132 ")
    expect screen(player).contains("Sales: The Platinum offer")

    player.type_text("n\x1b")
    wait(500ms)
    press(player, "\x7f", "Dialled 132* ")
  })
}

// Among the errands, on a call, at a dead end, at the clerk, under a hint, in the notebook, and at
// the question that q asks on a full disk.
fn keys_to_any_screen() -> Str {
  each("\x1b[B", "\r13", "\r211", "\r21332", "h", "\r13h", "n", "\r13n\t\x1b[B", "\r211n", "\r13q")
}

// The disk is full, so that the screen has all that there is to know.
fn start_at(keys: Str) -> HostProcess {
  player = start_game()
  set_disk_fault(:full, optional: true)
  player.type_text(keys)
  wait(1s)
  player
}

// All of ASCII, a letter beyond it, the arrows, Home, End, Shift-Tab, Delete and the page keys.
fn keys_off_the_keypad() -> List<Text> {
  var keys: List<Text> = ["é"]
  for byte in 0..128 {
    if u8(byte) is not '0'..='9' | '*' { keys.push("{Char(u8(byte))}") }
  }

  for code in "A B C D H F Z 3~ 5~ 6~".words() { keys.push("\x1b[{code}") }

  keys
}

test "with no search to edit, Alt does nothing with any key on any screen" with scenarios {
  set_time_limit(120s)
  start = keys_to_any_screen()
  on_machine(() => {
    player = start_at(start)
    before = screen(player)
    for key in keys_off_the_keypad() { expect (key, settle(player, "\x1b{key}")) == (key, before) }

    expect player.exit_code() is none
  })
}

test "Esc and a digit or * do the same together as apart, on any screen" with scenarios {
  start = keys_to_any_screen()
  key = each("0", "2", "9", "*")
  on_machine(() => {
    hurried = start_at(start)
    together = settle(hurried, "\x1b{key}")
    hurried.signal(:kill)
    _ = hurried.wait_for_exit(10s)

    patient = start_at(start)
    _ = settle(patient, "\x1b")
    expect settle(patient, key) == together
  })
}

test "no editing of a search changes the call" (edits: List<(Bool, u8)>) with scenarios {
  set_time_limit(120s)
  keys = keys_off_the_keypad()

  // Without Alt, these ring back, close the notebook, quit and suspend.
  ways_out = ["\r", "\x1b", "\x03", "\x1a"]
  on_machine(() => {
    player = start_game()
    call = settle(player, "\r13")
    player.type_text("nlocal branch")
    for (has_alt, choice) in edits.first_items(20) {
      key = keys[choice % keys.size]
      player.type_text(if has_alt or ways_out.has(key) { "\x1b{key}" } else { key })
      wait(100ms)
    }

    expect settle(player, "\x1b") == call
    expect quit(player) == 0 and read_file(notebook_file) == save_of(pen(["13"]))
  })
}

test "a relative XDG_STATE_HOME is ignored, and what's saved there is left alone" with scenarios {
  stray = "st/reach-a-human-being/calls.json"
  on_machine(["HOME=/home/me", "XDG_STATE_HOME=st"], () => {
    write_file(stray, save_of(six_card_calls))
    player = start_game()
    expect quit(player, "\r21332q") == 0 and read_file(stray) == save_of(six_card_calls)
    expect read_file("/home/me/.local/state/reach-a-human-being/calls.json")
      == save_of(pen(["21332"]))
  })
}

type PathPart = name | dot | dot_dot | tilde | space

test "the save is under XDG_STATE_HOME just when that's absolute, and otherwise under HOME" (
  is_absolute: Bool,
  parts: List<PathPart>,
) with scenarios {
  names = parts.first_items(3).map(part => match part {
    :name => "st"
    :dot => "."
    :dot_dot => ".."
    :tilde => "~"
    :space => " "
  })

  state_home: Text = if is_absolute { "/state" } else { names.join("/") }
  folder: Str = if is_absolute { "/state" } else { "/home/me/.local/state" }
  setting = "XDG_STATE_HOME={state_home}"
  on_machine(["HOME=/home/me", setting], () => {
    player = start_game()
    expect quit(player, "\r21332q") == 0
    expect read_file("{folder}/reach-a-human-being/calls.json") == save_of(pen(["21332"]))
    expect scenarios.count_files_containing("21332") == 1
  })
}

test "an Esc that answers the question doesn't hang up, even as the save catches up"
    with scenarios {
  set_time_limit(120s)
  delay = each(0..20) * 20ms
  on_machine(() => {
    player = play_without_folder()
    press(player, "q", question)
    set_disk_fault(:slow(60ms))
    move("/elsewhere", notebook_folder)
    wait(delay)
    if asks(player) { player.type_text("\x1b") }
    wait(1s)
    expect screen(player).contains("Dialled 21 ") and not asks(player) and not warns(player)
    press(player, "\x1b", "Things to do")
  })
}

test "a call that has been saved counts as saved, whatever then happens to the file"
    with scenarios {
  left = each<Text?>(none, "hello")
  on_machine(() => {
    player = start_game()
    player.type_text("\r13")
    wait(1s)
    expect read_file(notebook_file) == save_of(pen(["13"]))

    match left {
      some(text) => write_file(notebook_file, text)
      none => scenarios.remove_file(notebook_file)
    }

    wait(1s)
    expect not warns(player)
    expect quit(player) == 0 and read_file(notebook_file) == left
    expect not player.terminal_output().contains(question)
  })
}

test "Esc and a quick digit answer the question, and then dial" with scenarios {
  on_machine(() => {
    player = start_game()
    player.type_text("\r13")
    wait(1s)
    write_file(notebook_file, "")
    press(player, "2", "Not saved")
    press(player, "q", question)
    press(player, "\x1b3", "Dialled 1323 ")
    expect ["Everyday banking", "call 1"].all(text => screen(player).contains(text))
    expect warns(player) and not asks(player)

    expect quit(player, "\x03") == 1 and read_file(notebook_file) == ""
  })
}

test "with no HOME and no absolute XDG_STATE_HOME, there's nowhere to keep the notebook"
    with scenarios {
  variables = each("", "XDG_STATE_HOME=st")
  on_machine([], () => {
    before = main_host().run_function(() => io.list_names(system.any_path(".")))
    result = run_command(variables)
    expect result.exit_code == 1 and result.stderr.contains("nowhere to keep the notebook")
    expect main_host().run_function(() => io.list_names(system.any_path("."))) == before
  })
}

test "a relative HOME is followed" with scenarios {
  on_machine(["HOME=me", "XDG_STATE_HOME="], () => {
    main_host().run_function(() => io.make_folders(system.any_path("me")))
    player = start_game()
    expect quit(player, "\r13q") == 0
    expect read_file("me/.local/state/reach-a-human-being/calls.json") == save_of(pen(["13"]))
  })
}

test "it gives its usage, and refuses an operand, with no terminal or HOME" with scenarios {
  on_machine([], () => {
    help = run_command("--help")
    expect help.exit_code == 0 and help.stdout.starts_with("usage: reach")

    refused = run_command("pen")
    expect refused.exit_code == 2 and refused.stderr.contains("it doesn't take any operands")
  })
}

test "Alt with Left, D, B and F moves and deletes by words" with scenarios {
  on_machine(() => {
    player = start_game()
    press(player, "\r13nwine bar trolley", "0 pages")

    _ = search_after(player, "\x1b[1;3D")
    expect search_after(player, "\x1bd") == "wine bar"
    expect ["╭ 1 page ─", "Your local branch"].all(text => screen(player).contains(text))
    expect search_after(player, "\x1bb\x1bb\x1bfx") == "winex bar"

    // The screen doesn't show the space at the end, until there's something after it.
    expect search_after(player, "\x1b[Fy") == "winex bar y"
  })
}

test "the last errand stays selected once it's done, until the game starts again" with scenarios {
  calls = Errand.all
    .filter(errand => errand != :fee)
    .flat_map(errand => about(errand.name, [tour.solution(errand)]))
  on_machine(() => {
    write_file(notebook_file, save_of(calls))
    first = start_game()
    press(first, "", "7 of 8 done")
    press(first, "\r", "call 1")
    expect screen(first).contains("Get a fee refunded")
    press(first, "522*63232\r", "8 of 8 done")
    press(first, "\r", "call 2")
    expect screen(first).contains("Get a fee refunded")
    expect quit(first) == 0

    second = start_game()
    press(second, "\r", "call 2")
    expect screen(second).contains("Return a pen")
  })
}

test "a dead end can be rung back and taken back, and both calls are saved" with scenarios {
  on_machine(() => {
    player = start_game()
    press(player, "\r211n", "╮╭ Sales: Welcome to Platinum")
    press(player, "\r", "call 2")
    expect screen(player).contains("The line is dead")
    press(player, "u", "Dialled 21 ")
    expect screen(player).contains("Sales: The Platinum offer")
    expect quit(player) == 0 and read_file(notebook_file) == save_of(pen(["211", "211u"]))
  })
}
