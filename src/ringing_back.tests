// Presses Enter in the notebook, through the real keys.
import ./parts { Part }
import ./saving
import ./spelling { spell }
import ./testing/console { down, escape, up }
import ./testing/eavesdropper { Walks, play }
import ./testing/player { Player }

// `start` leaves the player on a call or among the errands. From there, they pick an entry by
// `choice` and ring back, which has to be just like redialling and pressing `route`.
fn check_same_as_by_hand(player: Player, start: Str, choice: Str, route: Str) {
  var helped = copy player, by_hand = copy player
  _ = by_hand.after(start)
  redial: Str = if by_hand.app.screen is :call { "r" } else { "\r" }
  expect helped.after("{start}n{choice}\r") == by_hand.after("{redial}{route}")
  expect helped.app == by_hand.app
  expect saving.encode(helped.app.game) == saving.encode(by_hand.app.game)
}

// Among the errands, in the middle of a call, at a dead end, and at a clerk.
fn any_start() -> Text { up.repeat(8) + each(down, "\r412", "\r211", "\r21332") }

test "ringing back is the same as redialling and pressing the keys" (
  walks: Walks,
  part: Part,
  pick: u8,
) {
  set_time_limit(120s)
  start = any_start()
  player = Player.new(play(walks).game)
  var reader = copy player
  _ = reader.after(start)
  entries = part.entries(reader.app.game, "")
  if entries.is_empty() { return }

  // A whole turn of the parts selects the first page too.
  at = pick % entries.size
  choice = "\t".repeat(Part.all.size + Int(part)) + down.repeat(at)
  check_same_as_by_hand(player, start, choice, spell(entries[at].route()))
}

test "ringing back is about the current errand, and not the one that found the page" {
  var player = Player.new()
  _ = player.after("{down}\r21332{escape}")
  expect player.app.game.best(:card) is none and player.app.game.best(:pen) is none

  screen = player.after("{up}nmop\r").join(" ")
  expect screen.contains("in 5 keys. That's par.")
  rows = player.after(escape)
  expect rows.has("Return a pen 1 5 5 ★ at par") and rows.has("Unblock your card 1 8")
}

test "ringing back after a success stays on that errand, as a redial does" {
  var player = Player.new()
  expect player.after("\r21332n\r")[0] == "Return a pen call 2"
}

test "ringing back hangs up first, so that the bank forgets" {
  var player = Player.new()
  rows = player.after("\r1r412nselected days\r")
  expect rows[..2] == ["Return a pen call 3", "╭ Customer Delight: Everyday banking ╮"]
  expect rows.has("Dialled 1 1 key, par 5")
  expect player.app.game.calls.map(call => spell(call.buttons)) == ["1", "412", "1"]
}

test "a loose end stops at its menu, and is still one until its key is pressed" {
  var player = Player.new()
  rows = player.after("\r13n\tcards\r")
  expect rows[..2] == ["Return a pen call 2", "╭ Customer Delight: Everyday banking ╮"]
  expect rows.has("Dialled 1 1 key, par 5")
  expect player.after("n\tcards").join(" ").contains("Everyday banking 1 for cards")
  expect not player.after("{escape}1n\tcards").join(" ").contains("Everyday banking 1")
}

test "ringing back reaches a page whose key was taken back" {
  check_same_as_by_hand(Player.new(), "\r132uu", "trolley", "132")
}

test "the main menu's page just rings" { check_same_as_by_hand(Player.new(), "\r13", up + up, "") }

test "with no entry, Enter does nothing" {
  var player = Player.new()
  rows = player.after(each("n", "\r13nzzz") + "\t".repeat(each(0..Part.all.size)))
  before = copy player.app
  expect player.after("\r") == rows and player.app == before
}

test "an oddity's route ends with its key" {
  var player = Player.new()
  rows = player.after("\r522*132r132r21332n\t\t{down}\r")
  expect rows[..2] == ["Return a pen call 4", "╭ Sales: The Platinum offer ╮"]
  expect rows.has("Dialled 132 3 keys, par 5")
}

test "a part and an entry can be chosen with the mouse, and rung back" {
  var player = Player.new()
  opened = player.after("\r132r21332n")
  expect opened[1] == "╭ 6 pages ╮╭ Customer Delight: Doreen ╮"

  oddities = player.click_on("Oddities")
  expect oddities[1].starts_with("╭ 2 oddities ╮") and oddities.has("Route: 132")
  expect player.click_on("Your local branch 2 → Doreen").has("Route: 21332")

  rows = player.after("\r")
  expect rows[..2] == ["Return a pen call 3", "╭ Customer Delight: Doreen ╮"]
  expect rows.join(" ").contains("in 5 keys. That's par.")
}
