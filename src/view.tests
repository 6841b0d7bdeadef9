// Examples of what each key does, and what each screen shows.
import ./errands { Errand }
import ./testing/console {
  backspace, ctrl_h, down, escape, kitty_escape, page_down, row_with, shift_tab, tidy, up,
}
import ./testing/player { Player }
import ./testing/tour

// Returns the text on the screen after these keys are typed at a new game.
fn screen_after(keys: Str, size: (Int, Int) = (80, 24)) -> Text {
  var player = Player.new(size: size)
  player.frame_after(keys).text()
}

test "the first screen lists the errands with their pars" {
  expect row_with(screen_after(""), "Return a pen") == "Return a pen 0 5"
}

test "the first call in README.md goes as it's shown there" {
  var player = Player.new()
  call = player.after("\r1")
  expect call == [
    "Return a pen call 1",
    "╭ Customer Delight: Everyday banking ╮",
    "Everyday banking! Available on selected days.",
    "1 for cards",
    "2 for accounts",
    "3 for your local branch",
    "4 for help with using a telephone",
    "* to go back",
    "╰╯",
    "Dialled 1 1 key, par 5",
    "0 to 9 dial u undo r redial escape hang up n notebook h hint q quit",
  ]
  expect player.after("n")[1].starts_with("╭ 2 pages ╮") and player.after(escape) == call
}

test "a short screen has the errands in place of the banner" {
  screen = screen_after("", (60, 14))
  expect screen.contains("Correct your name") and not screen.contains("R E A C H")
}

test "the errands that are done are counted" {
  expect screen_after("\r21332\r\r31233312\r").contains("2 of 8 done")
}

test "Enter rings the bank, and digits move through its menus" {
  expect screen_after("\r").contains("Customer Delight: Main menu")
  expect row_with(screen_after("\r13"), "par 5") == "Dialled 13 2 keys, par 5"
  expect screen_after("\r13").contains("wine bar")
}

test "the help line says that digits dial, until the call is over" {
  expect row_with(screen_after("\r13"), "quit")
    == "0 to 9 dial u undo r redial escape hang up n notebook h hint q quit"
  expect not screen_after("\r211").contains("0 to 9")
}

test "Backspace is the star button" {
  expect screen_after("\r13{backspace}") == screen_after("\r13*")
}

test "Backspace goes back on a terminal that sends it as Ctrl-H" {
  expect screen_after("\r13{ctrl_h}") == screen_after("\r13*")
}

test "an option says where it led only once it's been tried" {
  expect row_with(screen_after("\r"), "exciting") == "2 for exciting offers"
  expect row_with(screen_after("\r2r"), "exciting") == "2 for exciting offers → Exciting offers"
  expect row_with(screen_after("\r132332r13"), "speak").ends_with("→ 2 different places")
}

test "redialling makes the bank forget" {
  expect screen_after("\r21r132").contains("Sales: The Platinum offer")
}

test "reaching the clerk is scored against par" {
  expect screen_after("\r132332").contains("in 6 keys. That's 1 over par.")
  expect screen_after("\r21332").contains("in 5 keys. That's par.")
  expect row_with(screen_after("\r132332\r"), "Return a pen") == "Return a pen 1 5 6 ✓ done"
  expect row_with(screen_after("\r132332r21332{escape}"), "Return a pen")
    == "Return a pen 2 5 5 ★ at par"
}

test "a dead end takes no more digits, and Enter redials" {
  expect screen_after("\r211").contains("The line is dead")
  expect screen_after("\r211*3") == screen_after("\r211")
  expect screen_after("\r211\r").contains("call 2")
}

test "a long call shows its latest keys" {
  expect row_with(screen_after("\r" + "*".repeat(100) + "13"), "par 5")
    .ends_with("**13 102 keys, par 5")
}

test "a key does the same on every screen, whichever way the terminal sends it" {
  (usual, other) = each((backspace, ctrl_h), (up, "\x1bOA"), (down, "\x1bOB"), ("\r", "\x1bOM"))
  before = each(down, "\r13", "\r211", "\r21332", "\r13n{up}", "\r13nwine", "\r13h")
  expect screen_after(before + other) == screen_after(before + usual)
}

test "the notebook is blank before the first call" {
  expect screen_after("n").contains("It's blank")
}

test "the notebook opens at the current menu, and says how each outcome came about" {
  screen = screen_after("\r132r21332r13n")
  expect screen.contains("Customer Delight: Your local branch")
  expect screen.contains("1 for opening hours (not tried)")
  expect screen.contains("→ The Platinum offer [dial 132]")
    and screen.contains("→ Doreen [dial 21332]")
}

test "the arrows turn the pages" {
  expect screen_after("\r13n{up}").contains("Customer Delight: Everyday banking")
}

test "typing searches, even with the letters and digits that are shortcuts elsewhere" {
  screen = screen_after("\r2r13nspecially")
  expect screen.contains("1 page") and screen.contains("Sales: Exciting offers")
  expect screen_after("\r13nqr2").contains("You haven't heard anything like that.")
  expect screen_after("\r13nqr2{escape}") == screen_after("\r13")
}

test "a page is found by its heading or an option, typed as it's shown" {
  query = each("Sales: The Platinum offer", "3 to be pestered")
  expect screen_after("\r132n{query}").contains("Imagine a card")
}

test "a search for a key finds an option that isn't read out only once it's been tried" {
  expect screen_after("\rn9").contains("You haven't heard")
  expect screen_after("\r9n9").contains("9 (not read out)")
}

test "a menu that hasn't been heard can't be found" {
  expect screen_after("\r13ntrolley").contains("You haven't heard")
  expect screen_after("\r132ntrolley").contains("Sales: The Platinum offer")
}

test "the words that were found are marked" {
  var player = Player.new()
  expect ui.highlighted_text(player.frame_after("\r13nWINE")).contains("wine")
}

test "the notebook opens on Pages, and Tab goes round the parts" {
  (keys, title, count) = each(
    ("", "Pages", "3 pages"),
    ("\t", "Loose ends", "14 loose ends"),
    ("\t\t", "Oddities", "0 oddities"),
    ("\t\t\t", "Pages", "3 pages"),
    (shift_tab, "Oddities", "0 oddities"),
    (shift_tab + shift_tab, "Loose ends", "14 loose ends"),
    ("\t{kitty_escape}n", "Pages", "3 pages"),
  )

  var player = Player.new()
  frame = player.frame_after("\r13n{keys}")
  expect ui.highlighted_text(frame).lines()[0].trim() == title
  expect frame.text().contains("╭ {count} ─")
}

test "another part keeps the search, and starts at its first entry" {
  expect screen_after("\r13nbank\t") == screen_after("\r13n\tbank")
  expect screen_after("\r13nbank\t").contains("╭ 4 loose ends ─")
  expect screen_after("\r13n\t").contains("╭ Customer Delight: Main menu")
  expect screen_after("\r13n\t{down}{shift_tab}") == screen_after("\r13n{up}{up}")
}

test "an empty part says why it's empty" {
  expect screen_after("n\t").contains("It's blank") and screen_after("n\t").contains("0 loose ends")
  expect screen_after("\r13n\tzzz").contains("No loose end matches your search.")
  expect screen_after("n\t\t").contains("It's blank")
  expect screen_after("\r13n\t\t" + each("", "zzz")).contains("No key has led you from one menu")
  expect screen_after("\r132332n\t\tzzz").contains("No oddity matches your search.")
}

test "typing filters the oddities" {
  keys = "\r132r21332n\t\t"
  expect screen_after(keys).contains("╭ 2 oddities ─")
  expect screen_after(keys + "doreen").contains("╭ 1 oddity ─")
  expect screen_after(keys + "doreen").contains("Route: 21332")
  expect screen_after(keys + "exciting").contains("╭ 0 oddities ─")
}

test "the notebook's help line names Tab and Enter, and fits" {
  expect row_with(screen_after("\r13n"), "escape")
    == "enter ring back tab switch pagedown read on pageup read back escape close"
  expect row_with(screen_after("n"), "escape") == "enter ring back tab switch escape close"
}

test "buttons that did nothing share a line" {
  expect screen_after("\r1397n").contains("7 9 did nothing. What a wonderful choice!")
}

test "a long page scrolls, and the next one starts at its top" {
  keys = "\r132r13n"
  short = (80, 7)
  expect not screen_after(keys, short).contains("to go back")
  expect screen_after(keys + page_down + page_down, short).contains("to go back")
  expect screen_after(keys + page_down + up + up, short) == screen_after(keys + up + up, short)
}

test "Page Down doesn't skip a row of the notebook on a short screen" {
  screens = ["", page_down, page_down + page_down].map(keys => screen_after("\rn{keys}", (80, 10)))
  expect screens.any(screen => screen.contains("2 for exciting offers"))
}

test "a redial starts the greeting from its top" {
  expect screen_after("\r{page_down}r", (80, 10)).contains("Thank you for calling")
}

test "a call's menu scrolls, and each new reply starts at its top" {
  short = (80, 8)
  before = "\r" + each("", "1", "7", "r", "13")
  key = each("1", "7", "*", "r")
  expect screen_after(before + page_down, short) != screen_after(before, short)
  expect screen_after(before + page_down + key, short) == screen_after(before + key, short)
}

test "the reply that an undo brings back starts at its top" {
  expect screen_after("\r1{page_down}3{page_down}u", (80, 8)) == screen_after("\r13u", (80, 8))
}

test "the arrows choose an errand, and another errand's clerk is no help" {
  screen = screen_after("{down}\r21332")
  expect screen.contains("Unblock your card") and screen.contains("Doreen is ever so sorry")
  expect row_with(screen_after("{down}\r21332{escape}"), "Unblock your card")
    == "Unblock your card 1 8"
}

test "after a success, the next errand is selected" {
  var player = Player.new()
  expect ui.highlighted_text(player.frame_after("\r21332\r")).contains("Unblock your card")
}

test "an option that isn't read out appears in the notebook only once it's been tried" {
  expect not screen_after("\rn").contains("not read out")
  expect not screen_after("\r9*").contains("TELEBANK")
  expect screen_after("\r9*n").contains("9 (not read out)")
}

test "hints come one at a time, and are about the chosen errand" {
  expect screen_after("h").contains("Try the branch")
    and not screen_after("h").contains("volunteer")
  expect screen_after("hhhhh").contains("volunteer")
  expect screen_after("{down}\rh").contains("Security's tips")
}

test "asking for a hint leaves the call and the notebook alone" {
  expect screen_after("\r1h3{escape}") == screen_after("\r1")
  expect screen_after("\rhh{kitty_escape}nvolunteer").contains("You haven't heard")
}

// With no spaces, it doesn't matter where the lines break.
fn unspaced(text: Str) -> Text { tidy(text).replace(" ", "") }

test "all that's ever said fits on an 80 by 24 screen, beside the notes of a full notebook" {
  set_time_limit(120s)
  everything = tour.everything_heard()
  var player = Player.new()
  for _ in 0..2 {
    for heard, route in everything {
      place = heard.recording.place
      player.app.errand = Errand.all.first_where(errand => errand.clerk == place) else :pen
      player.app.ring()
      for button in route { player.app.game.press(button) }

      screen = unspaced(player.frame_after("").text())
      var said: List<Text> = heard.asides + [heard.recording.speech, heard.step?.remark else ""]
      for prompt in heard.recording.prompts { said.push(prompt.label) }
      if place.kind is :clerk {
        said += [player.app.errand.ending(), "You reached a human being"]
      }

      for text in said { expect screen.contains(unspaced(text)) }
    }
  }
}

test "no keys crash it, on a screen of any size" (choices: List<u8>, columns: u8, rows: u8) {
  var player = Player.new(size: (columns % 100, rows % 30))
  for choice in choices.first_items(100) {
    _ = player.frame_after("")
    events = player.session.active_events().filter(event => event is not :key(:char('q'), _))
    player.session.send_event(events[choice % events.size])
  }

  expect player.frame_after("").rows == rows % 30
}
