// Compares all that the notebook draws, word for word, with what an eavesdropper heard.
import ../testing/console { down, page_down, page_up, tidy }
import ../testing/eavesdropper { Fork, Played, Reply, Walks, play, play_calls, play_everything }
import ../testing/player { Player }
import ../testing/tour

// Opens the notebook at its first page. By default, the screen is so tall that nothing scrolls.
fn open(played: Played, rows: Int = 80) -> Player {
  var player = Player.new(played.game, (80, rows))
  player.app.open_notebook()
  player
}

// What's in the two panels, without their borders or blank rows.
data Panels { index: List<Text> = [], title: Text = "", page: List<Text> = [] }

fn Player.panels_after(edit self, keys: Str) -> Panels {
  var shown = Panels {}
  for row in @frame_after(keys).text().replace("┃", " ").replace("▌", " ").lines() {
    if row.cut_text("╮╭") is (_, some(top)) { shown.title = tidy(top.cut_text("─").0) }
    if row.cut_text("││") is (left, some(right)) {
      if not tidy(left).is_empty() { shown.index.push(tidy(left)) }
      if not tidy(right).is_empty() { shown.page.push(tidy(right)) }
    }
  }

  shown
}

fn dial_note(replies: [Reply]) -> Text {
  route = replies.min_by(reply => reply.dialled.size)?.dialled else panic("it wasn't heard")
  if route.is_empty() { "" } else { "[dial {spell(route)}]" }
}

fn remark(reply: Reply) -> Text { reply.heard.step?.remark else "" }

fn expected_page(played: Played, place: Place) -> Text {
  arrivals = played.arrivals_at(place)
  recording = arrivals[0].heard.recording
  var parts: List<Text> = [recording.speech, dial_note(arrivals)]
  for aside in Set.of(arrivals.flat_map(reply => reply.heard.asides)) {
    heard_it = arrivals.filter(reply => reply.heard.asides.has(aside))
    parts.push("It added: {aside} {dial_note(heard_it)}")
  }

  var duds = List<Text>()
  for button in Button.all {
    presses = played.presses_at(place).filter(reply => reply.heard.step?.button == button)
    if recording.prompts.first_where(prompt => prompt.button == button) is some(prompt) {
      parts.push("{button.symbol} {prompt.label}")
      if presses.is_empty() { parts.push("(not tried)") }
    } else if presses.is_empty() {
      continue
    } else if remark(presses[0]) == place.department.refusal {
      duds.push("{button.symbol}")
      continue
    } else {
      parts.push("{button.symbol} (not read out)")
    }

    for (to, said), alike in presses.group_by(reply => (reply.place(), remark(reply))) {
      parts.push("→ {to.title} {dial_note(alike)} {said}")
    }
  }

  if not duds.is_empty() {
    parts.push("{duds.sorted().join(" ")} did nothing. {place.department.refusal}")
  }

  tidy(parts.join(" "))
}

fn titles(places: [Place]) -> List<Text> { places.map(place => "{place.title}") }

fn check_pages(played: Played) {
  var player = open(played)
  expect player.panels_after("").index == titles(played.places())
  for at, place in played.places() {
    shown = player.panels_after(if at == 0 { "" } else { down })
    expect shown.title == "{place.department.title}: {place.title}"
    expect shown.page.join(" ") == expected_page(played, place)
  }
}

test "the pages show just what was heard, each thing with its shortest route" (walks: Walks) {
  check_pages(play(walks))
}

test "a full notebook shows everything that can be heard" { check_pages(play_everything()) }

test "every row of a full notebook can be scrolled to on an 80 by 24 screen" {
  played = play_everything()
  var tall = open(played), short = open(played, 24)
  for at in 0..Place.all.size {
    turn: Str = if at == 0 { "" } else { down }
    var seen = short.panels_after(turn).page
    for _ in 0..8 { seen += short.panels_after(page_down).page }
    expect Set.of(seen) == Set.of(tall.panels_after(turn).page)
  }
}

// Five rows leave one for the page.
test "Page Down passes every row of the main menu, and so does Page Up, at any height" {
  played = play_everything()
  var tall = open(played)
  whole = Set.of(tall.panels_after("").page)
  for rows in 5..=31 {
    var player = open(played, rows)
    for key in [page_down, page_up] {
      var seen = Set.of(player.panels_after("").page)
      for _ in 0..80 { seen.extend(player.panels_after(key).page) }
      expect (rows, whole.difference(seen).keys()) == (rows, [])
    }
  }
}

// The bank's words, names and keys that belong on each page, in lower case.
fn searchable(played: Played) -> Map<Place, Text> {
  Map.of(played.places(), place => {
    var parts = Set.of<Text>([place.title, "{place.department.title}:"])
    for reply in played.arrivals_at(place) {
      parts.add(reply.heard.recording.speech)
      parts.extend(reply.heard.asides + reply.heard.recording.prompts.map(prompt => prompt.label))
      parts.extend(reply.heard.recording.prompts.map(prompt => "{prompt.button.symbol}"))
    }

    for reply in played.presses_at(place) {
      parts.extend([spell(reply.dialled.last_items(1)), remark(reply), reply.place().title])
    }

    (place, parts.keys().join(" ").lower_ascii())
  })
}

fn with_all(texts: Map<Place, Text>, words: [Text]) -> List<Place> {
  texts.keys().filter(place => words.all(word => texts[place].contains(word)))
}

test "each word that the bank can say finds just the pages that have it" {
  set_time_limit(120s)
  played = play_everything()
  texts = searchable(played)
  for word in Set.of(texts.values().join(" ").words().list()) {
    found = played.game.notebook.search(word).map(page => page.recording.place)
    expect (word, found) == (word, with_all(texts, [word]))
  }
}

// The notebook's own remarks are on nearly every page, so a search passes over them.
fn without_annotations(page: Str) -> Text {
  var text = ""
  for at, piece in page.split_text("[dial ").list() {
    text.add(if at == 0 { piece } else { piece.cut(']').1 else panic("a route isn't closed") })
  }

  for remark in ["It added:", "(not tried)", "(not read out)", "did nothing.", "→"] {
    text = text.replace(remark, " ")
  }

  text
}

fn check_found_as_drawn(played: Played) {
  var player = open(played)
  for at, place in played.places() {
    shown = player.panels_after(if at == 0 { "" } else { down })
    found = played.game.notebook.search("{shown.title} {without_annotations(shown.page.join(" "))}")
    expect (place, found.any(page => page.recording.place == place)) == (place, true)
  }
}

test "a page is found by all that's drawn on it" (walks: Walks) {
  check_found_as_drawn(play(walks))
}

test "each page of a full notebook is found by all that's drawn on it" {
  check_found_as_drawn(play_everything())
}

// Picks the end of a word. It may be from a call that the player hasn't made.
data Term { at: u16, skipped: u8, is_shouted: Bool }
type Terms = List<Term> where it.size <= 3

test "typing a search lists just the pages with all of its words" (
  walks: Walks,
  not_made: Walks,
  terms: Terms,
) {
  played = play(walks)
  vocabulary = searchable(play(walks + not_made)).values().join(" ").words().list() + ["zzz"]
  var words = List<Text>(), typed = ""
  for term in terms {
    whole = vocabulary[term.at % vocabulary.size]
    word = whole[term.skipped % whole.size..]
    words.push(word)
    typed.add(" {if term.is_shouted { word.upper_ascii() } else { word }}")
  }

  var player = open(played)
  expect player.panels_after(typed).index == titles(with_all(searchable(played), words))
}

test "a search shows its first match, whatever page was open" {
  var player = open(play_everything())
  _ = player.panels_after(down.repeat(3))
  expect player.panels_after("huff").title == "Customer Delight: Your feelings"
}

// Types the keys, and returns the selected entry on one line.
fn Player.read_entry(edit self, keys: Str) -> Text {
  shown = @panels_after(keys)
  "{shown.title} | {shown.page.join(" ")}"
}

fn route_text(route: [Button]) -> Text {
  "Route: {if route.is_empty() { "just ring" } else { spell(route) }}"
}

fn check_loose_ends(played: Played) {
  var player = open(played, 24)
  for at, (menu, prompt, route) in played.untried() {
    heading = "{menu.department.title}: {menu.title}"
    expect player.read_entry(if at == 0 { "\t" } else { down })
      == "{heading} | {prompt.button.symbol} {prompt.label} {route_text(route)}"
  }
}

test "each loose end shows its menu, key, label and route" (walks: Walks) {
  set_time_limit(120s)
  check_loose_ends(play(walks))
}

test "the loose ends of every menu can be read in full at 80 by 24" {
  var routes = Map<Place, Text>()
  for line, route in tour.every_line() { _ = routes.get_or_insert(line.place, spell(route)) }

  // An option that's used on the way to one menu is still a loose end on a call that stops short.
  for _, route in routes { check_loose_ends(play_calls([route])) }
}

test "a notebook with no loose ends says so, whatever the search" {
  var player = open(play_everything())
  expect player.frame_after("\t" + each("", "zzz")).text().contains("You've pressed every option")
}

fn expected_oddity(fork: Fork) -> Text {
  evidence: Text = if fork.evidence.is_empty() {
    "There's no evidence."
  } else {
    "Evidence: - {fork.evidence.join(" - ")}"
  }

  key = "{fork.symbol} {fork.label else "(not read out)"}"
  "{fork.menu.department.title}: {fork.menu.title} | {key} → {fork.to.title} "
    + "{route_text(fork.route)} {evidence}"
}

// A long route is broken over rows, so this ignores the spaces.
fn check_oddities(played: Played) {
  var tall = open(played, 200), short = open(played, 24)
  for at, fork in played.forks() {
    turn: Str = if at == 0 { "\t\t" } else { down }
    expect tall.read_entry(turn).replace(" ", "") == expected_oddity(fork).replace(" ", "")

    // Each entry starts at its top, and Page Down passes all of it.
    whole = tall.panels_after("").page
    var seen = short.panels_after(turn).page
    expect seen[0] == whole[0]
    for _ in 0..whole.size / rows_per_scroll { seen += short.panels_after(page_down).page }
    expect Set.of(seen) == Set.of(whole)
  }
}

test "each oddity shows its menu, key, label, place, route and evidence" (walks: Walks) {
  set_time_limit(120s)
  check_oddities(play(walks))
}

test "the oddities of a full notebook can be read in full at 80 by 24" {
  check_oddities(play_everything())
}

test "an oddity with a long route and a lot of evidence can be read in full at 80 by 24" {
  detours = "52*1*3**" + "11*2*4**" + "3*6*0*" + "41*2**" + "91*2**" + "78".repeat(40)
  played = play_calls(["132", detours + "21332", "412**1"])
  expect played.forks().any(fork => fork.evidence.size > 40)
  check_oddities(played)
}
