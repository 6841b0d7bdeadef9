// Esc and Alt, as a terminal sends them. quitting.tests has Esc as an answer to q's question.
import server/scenarios { HostProcess, read_file, set_disk_fault, wait }
import ./testing/console { alt, alt_left, backspace, ctrl_c, ctrl_h, ctrl_z, down, end, escape }
import ./testing/machine { notebook_file, on_machine, press, quit, screen, settle, start_game }
import ./testing/saves { pen, save_of }

fn search_after(player: HostProcess, keys: Str) -> Text {
  (_, some(search)) = settle(player, keys).lines()[0].cut_text("Oddities") else {
    panic("the notebook has closed: {screen(player)}")
  }

  search.trim()
}

// Among the errands, on a call, at a dead end, at the clerk, under a hint, in the notebook, and at
// the question that q asks on a full disk.
fn keys_to_any_screen() -> Text {
  each<Text>(
    down,
    "\r13",
    "\r211",
    "\r21332",
    "h",
    "\r13h",
    "n",
    "\r13n\t{down}",
    "\r211n",
    "\r13q",
  )
}

// The disk is full, so that the screen has all that there is to know.
fn start_at(keys: Str) -> HostProcess {
  player = start_game()
  set_disk_fault(:full, optional: true)
  player.type_text(keys)
  wait(1s)
  player
}

// All of ASCII, a letter beyond it, the arrows, Home, End, Shift-Tab, Delete and the page keys.
fn keys_off_the_keypad() -> List<Text> {
  var keys: List<Text> = ["é"]
  for byte in 0..128 {
    if u8(byte) is not '0'..='9' | '*' { keys.push("{Char(u8(byte))}") }
  }

  for code in "A B C D H F Z 3~ 5~ 6~".words() { keys.push("\x1b[{code}") }

  keys
}

test "Alt edits the search by words, and leaves the call alone" with scenarios {
  alt_backspace = alt(each(backspace, ctrl_h))
  on_machine(() => {
    player = start_game()
    call = settle(player, "\r13")
    expect ["Your local branch", "call 1", "Dialled 13 "].all(text => call.contains(text))

    placeholder = search_after(player, "n")
    expect search_after(player, "local branch{alt_backspace}") == "local"
    expect search_after(player, "x") == "local x"
    expect search_after(player, "{backspace}{alt_backspace}") == placeholder
    expect search_after(player, "local branch" + alt("b") + "x") == "local xbranch"
    expect search_after(player, alt("f") + alt("r") + alt("q") + "y") == "local xbranchy"
    expect settle(player, escape) == call
    for keys in [alt_backspace, alt("b"), alt("u")] { expect settle(player, keys) == call }
  })
}

test "Alt with Left, D, B and F moves and deletes by words" with scenarios {
  on_machine(() => {
    player = start_game()
    press(player, "\r13nwine bar trolley", "0 pages")

    _ = search_after(player, alt_left)
    expect search_after(player, alt("d")) == "wine bar"
    expect ["╭ 1 page ─", "Your local branch"].all(text => screen(player).contains(text))
    expect search_after(player, alt("b") + alt("b") + alt("f") + "x") == "winex bar"

    // The screen doesn't show the space at the end, until there's something after it.
    expect search_after(player, "{end}y") == "winex bar y"
  })
}

test "no editing of a search changes the call" (edits: List<(Bool, u8)>) with scenarios {
  set_time_limit(120s)
  keys = keys_off_the_keypad()

  // Without Alt, these ring back, close the notebook, quit and suspend.
  ways_out = ["\r", escape, ctrl_c, ctrl_z]
  on_machine(() => {
    player = start_game()
    call = settle(player, "\r13")
    player.type_text("nlocal branch")
    for (has_alt, choice) in edits.first_items(20) {
      key = keys[choice % keys.size]
      player.type_text(if has_alt or ways_out.has(key) { alt(key) } else { key })
      wait(100ms)
    }

    expect settle(player, escape) == call
    expect quit(player) == 0 and read_file(notebook_file) == save_of(pen(["13"]))
  })
}

test "with no search to edit, Alt does nothing with any key on any screen" with scenarios {
  set_time_limit(120s)
  start = keys_to_any_screen()
  on_machine(() => {
    player = start_at(start)
    before = screen(player)
    for key in keys_off_the_keypad() { expect (key, settle(player, alt(key))) == (key, before) }

    expect player.exit_code() is none
  })
}

test "Esc and a quick digit are two keys, and so are Esc and a slow Backspace" with scenarios {
  on_machine(() => {
    player = start_game()
    press(player, "\r13n", "Notebook")
    press(player, "{escape}2", "Dialled 132 ")
    expect screen(player).contains("Sales: The Platinum offer")

    player.type_text("n{escape}")
    wait(500ms)
    press(player, backspace, "Dialled 132* ")
  })
}

test "Esc and a digit or * do the same together as apart, on any screen" with scenarios {
  start = keys_to_any_screen()
  key = each("0", "2", "9", "*")
  on_machine(() => {
    hurried = start_at(start)
    together = settle(hurried, "{escape}{key}")
    hurried.signal(:kill)
    _ = hurried.wait_for_exit(10s)

    patient = start_at(start)
    _ = settle(patient, escape)
    expect settle(patient, key) == together
  })
}
