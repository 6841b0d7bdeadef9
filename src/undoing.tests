// Takes keys back with `u`, through the real keys.
import ./errands { Errand }
import ./saving
import ./spelling { spell }
import ./testing/console { down, escape }
import ./testing/eavesdropper { Walk, keys_of }
import ./testing/player { Player }
import ./testing/saves { save_of, six_card_calls }

fn returning_player() -> Player { Player.new(saving.decode(save_of(six_card_calls))) }

fn ringing_about(errand: Errand) -> Player {
  var player = returning_player()
  _ = player.after(down.repeat(Int(errand)) + "\r")
  player
}

// The rows that say which call it is, where it's got to, and what's been dialled.
fn status(rows: [Text]) -> List<Text> { [rows[0], rows[1], rows[rows.size - 2]] }

fn offers_undo(rows: [Text]) -> Bool { rows[rows.size - 1].contains("u undo") }

fn Player.ignores_undo(edit self) -> Bool {
  rows = @after("")
  before = copy @app
  not offers_undo(rows) and @after("u") == rows and @app == before
}

test "the bank forgets an offer that was taken back" {
  var player = ringing_about(:pen)
  expect status(player.after("132u")) == [
    "Return a pen call 1",
    "╭ Customer Delight: Your local branch ╮",
    "Dialled 13 2 keys, par 5",
  ]
  expect player.after("2")[1..3]
    == ["╭ Sales: The Platinum offer ╮", "Connecting you now! But first, and only once:"]
}

test "keys can be taken back to the start of the call, and no further" {
  var player = ringing_about(:pen)
  expect status(player.after("412uuu"))
    == ["Return a pen call 1", "╭ Customer Delight: Main menu ╮", "Dialled 0 keys, par 5"]
  expect player.ignores_undo()
  expect player.after("1")[..2] == ["Return a pen call 1", "╭ Customer Delight: Everyday banking ╮"]
}

test "the earlier reply comes back, the slip isn't scored, and a success can't be taken back" {
  var player = ringing_about(:pen)
  rows = player.after("2139u")
  expect rows[1] == "╭ Customer Delight: Everyday banking ╮" and rows[2].starts_with("It's a date!")
  expect player.after("32").join(" ").contains("in 5 keys. That's par.")
  expect player.ignores_undo()

  listed = player.after(escape)
  expect listed.has("Return a pen 1 5 5 ★ at par") and listed.has("Unblock your card 6 8")
}

test "the bank remembers again what a key that was taken back made it forget" {
  var player = ringing_about(:name)
  expect status(player.after("1439*u"))[1..]
    == ["╭ Legacy Systems: TELEBANK 2000 ╮", "Dialled 1439 4 keys, par 7"]

  rows = player.after("385")
  expect rows[1].contains("Stan") and rows.join(" ").contains("in 7 keys. That's par.")
}

test "a dead line comes back to life" {
  var player = ringing_about(:pen)
  dead = player.after("211")
  expect dead.join(" ").contains("The line is dead") and offers_undo(dead)

  live = player.after("u")
  expect status(live)[1..] == ["╭ Sales: The Platinum offer ╮", "Dialled 21 2 keys, par 5"]
  expect live[live.size - 1].starts_with("0 to 9 dial")

  done = player.after("332")
  expect done[0] == "Return a pen call 1" and done.join(" ").contains("in 5 keys.")
}

test "the wrong clerk can be taken back, but nothing can after hanging up" {
  var player = ringing_about(:address)
  expect player.after("21332").join(" ").contains("Doreen is ever so sorry")
  expect status(player.after("u")) == [
    "Change your address call 1",
    "╭ Customer Delight: Your local branch ╮",
    "Dialled 2133 4 keys, par 7",
  ]

  expect player.after(escape).has("╭ Things to do: 0 of 8 done ╮")
  expect player.ignores_undo()
}

test "a key that ringing back dialled can be taken back, and in the notebook u is a letter" {
  var player = returning_player()
  expect player.after("nwine bar\r")[1] == "╭ Customer Delight: Your local branch ╮"

  rows = player.after("u")
  expect status(rows)
    == ["Return a pen call 1", "╭ Customer Delight: Everyday banking ╮", "Dialled 1 1 key, par 5"]
  expect player.after("ncupboard")[0].ends_with(" cupboard")
  expect player.after(escape) == rows
}

test "a new call can't take back the keys of the one before" {
  var player = ringing_about(:pen)
  _ = player.after("13r")
  expect player.ignores_undo()
}

test "nothing is taken back while a hint is showing" {
  var player = ringing_about(:pen)
  _ = player.after("13h")
  expect player.ignores_undo()
}

test "a call with undos is where its remaining keys would have got it" (walk: Walk) {
  var player = ringing_about(walk.errand), careful = ringing_about(walk.errand)
  _ = player.after(keys_of(walk))
  call = player.app.latest_call()
  _ = careful.after(spell(call.buttons))
  expect call.heard() == careful.app.latest_call().heard()

  for key in keys_of(walk).replace("u", "").chars {
    expect status(player.after("{key}")) == status(careful.after("{key}"))
  }
}
