import ./loose_ends
import ./places { Place }
import ./saving
import ./spelling { spell }
import ./testing/eavesdropper { Fork, Played, Walks, play, play_calls, play_everything }

fn forks_in(played: Played) -> List<Fork> {
  list(played.game.notebook, played.game.casebook).map(oddity => Fork {
    menu: oddity.move.from,
    symbol: oddity.move.button.symbol,
    label: oddity.label,
    to: oddity.move.to,
    route: oddity.route,
    evidence: oddity.evidence.map(event => event.in_words()),
  })
}

fn summary(played: Played) -> List<Text> {
  forks_in(played).map(fork => {
    key = "{fork.symbol} at {fork.menu.title}"
    "{key}, {fork.to.title}, {spell(fork.route)}: {fork.evidence.join("; ")}"
  })
}

const offer_heard = "heard The Platinum offer; pressed 3 at The Platinum offer"
const to_the_offer = "2 at Your local branch, The Platinum offer, 132: "

test "a key that has led to one place isn't odd" { expect summary(play_calls(["13", "132"])) == [] }

test "each place has what always came before it, less what came before them all" {
  expect summary(play_calls(["132", "21332"])) == [
    to_the_offer + "pressed 1 at Main menu",
    "2 at Your local branch, Doreen, 21332: pressed 2 at Main menu; heard Exciting offers; "
      + "pressed 1 at Exciting offers; {offer_heard}",
  ]
}

test "a call about another errand narrows the evidence, and it all survives a save" {
  var played = play_calls(["132", "21332"])
  played.make_call(:card, [:one, :one, :three, :three, :three, :two])
  expect summary(played)[1] == "2 at Your local branch, Doreen, 21332: {offer_heard}"

  loaded = saving.decode(saving.encode(played.game))
  expect list(loaded.notebook, loaded.casebook) == list(played.game.notebook, played.game.casebook)
  expect loose_ends.list(loaded.notebook) == loose_ends.list(played.game.notebook)
}

test "several presses in one call all count" {
  expect summary(play_calls(["132332"])) == [
    to_the_offer,
    "2 at Your local branch, Doreen, 132332: pressed 2 at Your local branch; {offer_heard}",
  ]
}

test "evidence may be shared with another place, if it isn't shared with them all" {
  played = play_calls(["522*132", "132", "21332"])
  expect forks_in(played).map(fork => fork.to) == [:branch, :offer, :doreen]
  expect summary(played)[1] == to_the_offer + "pressed 1 at Main menu"
}

test "a key that did nothing is evidence, and is listed once" {
  expect summary(play_calls(["17732", "21332"]))[0]
    .ends_with("17732: pressed 1 at Main menu; pressed 7 at Everyday banking")
}

test "the route is the earliest of the shortest, and the evidence comes in its order" {
  expect summary(play_calls(["887132", "78132", "87132", "21332"]))[0]
    .ends_with("78132: pressed 7 at Main menu; pressed 8 at Main menu; pressed 1 at Main menu")
}

test "a key that was taken back can make an oddity, but isn't evidence for a later one" {
  expect summary(play_calls(["132uuu21332"])) == summary(play_calls(["132", "21332"]))
  expect summary(play_calls(["21uu132", "21332"])) == summary(play_calls(["132", "21332"]))
}

test "taking back a key leaves the evidence of an earlier press of it" {
  expect summary(play_calls(["177u32", "21332"])) == summary(play_calls(["1732", "21332"]))
}

test "a search covers the heading, key, label and place, but not the route or the evidence" {
  game = play_calls(["132", "21332"]).game
  (query, places) = each(
    ("doreen", 1),
    ("delight: BRANCH 2 cupboard", 2),
    ("exciting", 0),
    ("132", 0),
    ("sales", 0),
  )

  found = search(game.notebook, game.casebook, query)
  expect found.map(oddity => oddity.move.to) == [Place.offer, :doreen].last_items(places)
}

// No hidden option in this bank leads to two places, so the casebook is told that one has.
test "a key that wasn't read out has no label" {
  game = play_calls(["9"]).game
  var casebook = copy game.casebook
  casebook.start_call(:main)
  casebook.record(Move { from: :main, button: :nine, to: :fax }, [:nine])
  expect list(game.notebook, casebook).map(oddity => (oddity.move.to, oddity.label))
    == [(:legacy, none), (:fax, none)]
}

// Few generated calls happen to find an oddity, so these start them off with some.
const openings: List<Text> = ["", "132332", "412**1", "522*132", "132u2uuu21332"]

test "they're the ones that an eavesdropper would list" (walks: Walks, opening: u8) {
  var played = play(walks)
  played.ring(:pen)
  played.type_keys(openings[opening % openings.size])
  expect forks_in(played) == played.forks()
}

test "a full notebook has the ones that an eavesdropper would list" {
  played = play_everything()
  expect forks_in(played) == played.forks() and played.forks().size > 30
}
