import ./keypad { Button }

test "a game reads back with the same calls, scores and notebook" (
  calls: List<(Errand, List<Button>)>,
) {
  var game = Game.new()
  for (errand, buttons) in calls {
    game.ring(errand)
    for button in buttons { game.press(button) }
  }

  loaded = decode(encode(game))
  expect loaded.calls == game.calls and loaded.notebook.pages() == game.notebook.pages()
}

test "a saved game is a list of calls" {
  expect decode(`{"edition":1,"calls":[{"errand":"pen","dialled":"21332"}]}`).best(:pen) == 5
}

test "anything else is refused" {
  expect decode("") fails :damaged
  expect decode(`{"edition":1,"calls":[{"errand":"pen","dialled":"2x"}]}`) fails :damaged
  expect decode(`{"edition":1,"calls":[{"errand":"rob","dialled":"2"}]}`) fails :damaged
  expect decode(`{"edition":2,"calls":[]}`) fails :other_edition
}
