import codec
import sha256
import ./keypad { Button }
import ./places { Place }
import ./switchboard { Heard, Line, Recording }
import ./testing/eavesdropper { Played, Walks, play, play_calls }
import ./testing/saves { about, pen, save_of }
import ./testing/tour

// Generated buttons hardly ever reach the right clerk, so the errands in `done` are solved as well.
test "a game reads back with the same calls, scores and notebook" (
  calls: List<(Errand, List<Button>)>,
  done: List<Errand>,
) {
  var played = Played {}
  for (errand, buttons) in calls { played.make_call(errand, buttons) }
  for errand in done {
    played.ring(errand)
    played.type_keys(tour.solution(errand))
  }

  game = played.game
  loaded = decode(encode(game))
  expect loaded.calls == game.calls and loaded.notebook.pages() == game.notebook.pages()
  for errand in Errand.all { expect loaded.best(errand) == game.best(errand) }
  for errand in done { expect loaded.best(errand) == tour.solution(errand).size }
}

test "a game with undos reads back with the same calls, and its notes in the same order" (
  walks: Walks,
) {
  game = play(walks).game
  loaded = decode(encode(game))
  expect loaded.calls == game.calls and loaded.notebook.pages() == game.notebook.pages()
  expect loaded.casebook.cases.entry_list() == game.casebook.cases.entry_list()
}

test "an undo is saved in its place in the call, unless it did nothing" {
  expect encode(play_calls(["u211u332u"]).game) == save_of(pen(["211u332"]))
}

test "a file with an undo that would have done nothing is refused" {
  dialled = each("u", "1uu", "21332u")
  expect decode(save_of(pen([dialled]))) fails :damaged
}

test "a saved game is a list of calls" { expect decode(save_of(pen(["21332"]))).best(:pen) == 5 }

test "a file with keys after the end of a call is refused" {
  // The first is 21332 with its third key damaged, which ends the call at a dead end.
  dialled = each("21132", "2133211")
  expect decode(save_of(pen([dialled]))) fails :damaged
}

test "a file that's cut short is refused, wherever it's cut" {
  whole = save_of(pen(["13"]) + about("fee", [""]))
  expect decode(whole).calls.size == 2
  expect decode(whole[..each(0..whole.size)]) fails :damaged
}

test "anything else is refused" {
  expect decode(`{"edition":1}`) fails :damaged
  expect decode(`{"calls":[]}`) fails :damaged
  expect decode(save_of(pen(["2é"]))) fails :damaged
  expect decode("") fails :damaged
  expect decode(save_of(pen(["2x"]))) fails :damaged
  expect decode(save_of(about("rob", ["2"]))) fails :damaged
  expect decode(save_of([], edition: 2)) fails :other_edition
}

test "a save from an edition with another errand isn't called damaged" {
  expect decode(save_of(about("loan", ["21"]), edition: 2)) fails :other_edition
}

// Another edition may have other errands, keys or fields.
test "a save is known by its edition, whatever else it holds" (
  number: Int,
  errand: Text,
  dialled: Text,
  others: List<Int>,
) {
  calls = `"calls":[{"errand":` + json.encode(errand) + `,"dialled":` + json.encode(dialled) + "}]"
  rest = each(calls, `"calls":` + json.encode(others), `"calls":[],"seen":` + json.encode(others))
  if number == edition { return }
  expect decode("\{{rest},\"edition\":{number}}") fails :other_edition
}

// Digests of the bank as each edition released it, starting with edition 1.
data Release { wiring: Text, wording: Text }

const releases = [Release { wiring: "b364ea9cf595cfd9", wording: "9817e0dac4eef320" }]

// Goes through all that any sequence of buttons can lead to. Things are numbered in the order in
// which they're first reached, so renaming a place or a fact in the source changes neither digest.
fn this_release() -> Release {
  var lines = Map<Line, Size>(), places = Map<Place, Size>(), replies = Map<Heard, Size>()
  for line, _ in tour.every_line() {
    _ = lines.get_or_insert(line, lines.size)
    _ = places.get_or_insert(line.place, places.size)
  }

  var wiring = ""
  replies[switchboard.greeting()] = 0
  for line, _ in lines {
    wiring.add("\n{places[line.place]}")
    if line.is_over() { continue }
    for button in Button.all {
      reply = replies.get_or_insert(line.reply_to(button), replies.size)
      wiring.add(" {button.symbol}:{lines[line.after(button)]}:{reply}")
    }
  }

  var wording = ""
  for heard, _ in replies {
    Recording { place, speech, prompts } = heard.recording
    wiring.add("\n{prompts.map(prompt => prompt.button.symbol)} {heard.asides.size}")
    wording.add("\n{place.department.title}: {place.title}: {heard.step?.remark else ""}")
    wording.add(" {speech} {heard.asides} {prompts.map(prompt => prompt.label)}")
  }

  for errand in Errand.all.sorted_by(errand => errand.name) {
    wiring.add("\n{errand.name} {places[errand.clerk]}")
  }

  Release { wiring: digest(wiring), wording: digest(wording) }
}

fn digest(text: Str) -> Text { codec.hex(sha256.sha256(text)[..8]) }

// If this fails, raise `edition` and add a Release. Never change the wiring of an old one. Change
// its wording only for a correction that tells the player nothing new, such as a typo.
test "an old save replays just as it was played, unless `edition` has been raised" {
  set_time_limit(120s)
  expect releases.size == edition
  expect this_release() == releases[edition - 1]
}
