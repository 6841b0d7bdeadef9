import ./testing/eavesdropper { Walks, play, play_calls, play_everything }

fn keys_after(calls: [Str], query: Str = "") -> List<Text> {
  search(play_calls(calls).game.notebook, query)
    .map(end => "{end.menu.title} {end.prompt.button.symbol}")
}

test "each option that was read out and not pressed is listed, and a hidden one isn't" {
  expect keys_after(["13"])
    == "234560*".char_list().map(key => "Main menu {key}")
      + "124*".char_list().map(key => "Everyday banking {key}")
      + "12*".char_list().map(key => "Your local branch {key}")
}

test "a key is crossed off at its own menu, whichever call it was pressed on" {
  expect keys_after(["132", "21332", "113332"]).size == 20
  expect keys_after(["13", "11"], "everyday 1") == []
  expect keys_after(["13", "11"], "branch 1") == ["Your local branch 1"]
}

test "a key that was taken back stays crossed off, and what it read out stays listed" {
  expect keys_after(["13uu"]) == keys_after(["13"])
}

test "a search covers the heading, the key and the label, but not the route or the speech" {
  expect keys_after(["13"], "cards") == ["Everyday banking 1"]
  expect keys_after(["13"], "* BRANCH delight:") == ["Your local branch *"]
  expect keys_after(["13"], each("13", "wine", "dial")) == []
}

test "they're the ones that an eavesdropper would list" (walks: Walks) {
  played = play(walks)
  expect list(played.game.notebook).map(end => (end.menu, end.prompt, end.route))
    == played.untried()
}

test "a full notebook has none" { expect list(play_everything().game.notebook) == [] }
