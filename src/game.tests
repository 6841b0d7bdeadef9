import ./notebook { Page }
import ./places { Place }
import ./spelling { spell }
import ./testing/eavesdropper { play_calls }

fn game_after(calls: [Str]) -> Game { play_calls(calls).game }

fn found(game: Game, query: Str) -> List<Place> {
  game.notebook.search(query).map(page => page.recording.place)
}

test "the notebook is empty before the first call" { expect found(Game.new(), "") == [] }

test "the notebook keeps the menus of every call, by department and then as they were found" {
  expect found(game_after(["2", "13", "11"]), "") == [:main, :everyday, :branch, :cards, :sales]
}

test "a button that has led to two places shows both, each with its shortest known route" {
  game = game_after(["132", "132332", "21332", "21**132"])
  outcomes = game.notebook.search("wine bar")[0].outcomes
  expect outcomes.map(outcome => (outcome.to, spell(outcome.route)))
    == [(:offer, "132"), (:doreen, "21332")]
  expect game.notebook.destinations(:branch, :two) == [:offer, :doreen]
  expect game.notebook.destinations(:branch, :one) == []
}

test "a search needs every word, in any order and case" {
  game = game_after(["2", "13"])
  expect found(game, " CUPBOARD  wine ") == [:branch]
  expect found(game, "cupboard congratulations") == []
}

test "a search doesn't find an aside or a remark until it's been heard" {
  expect found(game_after(["2"]), "warm lead") == [] and found(game_after(["2"]), "rung") == []
  expect found(game_after(["21*"]), "warm lead") == [:sales]
  expect found(game_after(["22"]), "rung") == [:sales]
}

test "a clerk reached on another errand doesn't count for either" {
  game = game_after(["31233312"])
  expect game.best(:pen) is none and game.best(:card) is none
}

test "the best score is that of the shortest successful call" {
  expect game_after(["13", "211"]).best(:pen) is none
  expect game_after(["132332", "21332", "1", "21**132"]).best(:pen) == 5
}

test "a key that's taken back is no part of the score, and makes no new call" {
  game = game_after(["2139u32"])
  expect game.best(:pen) == 5 and game.calls_about(:pen) == 1
}

test "the notebook keeps what a key led to after it's taken back, and later routes leave it out" {
  game = game_after(["2u13"])
  expect game.notebook.pages().map(page => spell(page.route)) == ["", "1", "13", "2"]
  expect game.notebook.destinations(:main, :two) == [:sales]
}

test "a key in place of one that was taken back is still progress" {
  progress = ["13", "13u", "13u2"].map(keys => game_after([keys]).progress())
  expect Set.of(progress).size == 3
}

fn lines_of(page: Page) -> List<Text> {
  here = page.recording.place
  var lines: List<Text> = ["{here}: {page.recording}"]
  for aside in page.asides { lines.push("{here}: {aside.text}") }
  for outcome in page.outcomes {
    lines.push("{here} {outcome.button} {outcome.to}: {outcome.remark}")
  }

  lines
}

// Each choice picks one of the options that were read out, so that the calls get somewhere.
test "the pages hold just what an eavesdropper heard" (calls: List<List<u8>>) {
  var game = Game.new(), overheard = Set<Text>()
  for choices in calls {
    game.ring(:pen)
    for at in 0..=choices.size {
      heard = game.calls[game.calls.size - 1].heard()
      here = heard.recording.place
      overheard.add("{here}: {heard.recording}")
      for text in heard.asides { overheard.add("{here}: {text}") }
      if heard.step is some(step) {
        overheard.add("{step.from} {step.button} {here}: {step.remark}")
      }

      buttons = heard.recording.prompts.map(prompt => prompt.button) + [:nine]
      if choices.get(at) is some(choice) { game.press(buttons[choice % buttons.size]) }
    }
  }

  expect Set.of(game.notebook.pages().flat_map(page => lines_of(page))) == overheard
}
