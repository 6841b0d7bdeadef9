// Plays generated games through the real keys, and compares the call screen and the scores with an
// eavesdropper's transcript after each key.
import ./errands { Errand }
import ./places { Place }
import ./spelling { spell }
import ./switchboard { Prompt }
import ./testing/console { down, escape, tidy, up }
import ./testing/eavesdropper { Played, Walks, keys_of }
import ./testing/player { Player }
import ./testing/tour

fn par(errand: Errand) -> Size { tour.solution(errand).size }

fn option_row(played: Played, place: Place, prompt: Prompt) -> Text {
  presses = played.presses_at(place).filter(reply => reply.heard.step?.button == prompt.button)
  arrow: Text = match Set.of(presses.map(reply => reply.place())).keys() {
    [] => ""
    [only] => "→ {only.title}"
    several => "→ {several.size} different places"
  }

  "{prompt.button.symbol} {prompt.label} {arrow}"
}

// The screen just after the transcript's last reply, apart from the help at the bottom.
fn expected_call(played: Played, errand: Errand, number: Size) -> Text {
  reply = played.transcript.last() else panic("nobody has rung")
  place = reply.place()
  keys = reply.dialled.size
  var parts: List<Text> = [
    "{errand.title} call {number}",
    "╭ {place.department.title}: {place.title} ╮",
    reply.heard.step?.remark else "",
    reply.heard.recording.speech,
  ]
  parts += reply.heard.asides
  parts += reply.heard.recording.prompts.map(prompt => option_row(played, place, prompt))
  if place == errand.clerk {
    parts += [errand.ending(), "You reached a human being in {keys} keys."]
    parts.push(
      if keys == par(errand) {
        "That's par. It can't be done in fewer."
      } else {
        "That's {keys - par(errand)} over par."
      }
    )
  } else if place.kind is :clerk {
    parts.push("You explain. {place.title} is ever so sorry, but it's somebody else's job.")
  } else if place.kind is :dead_end {
    parts.push("Click.")
  }

  if place != errand.clerk and place.kind is not :menu {
    parts.push("The line is dead. Press r to redial.")
  }

  parts.push("╰╯ Dialled {spell(reply.dialled)}")
  parts.push("{keys} {if keys == 1 { "key" } else { "keys" }}, par {par(errand)}")
  tidy(parts.join(" "))
}

fn expected_help(played: Played, errand: Errand) -> Text {
  reply = played.transcript.last() else panic("nobody has rung")
  always = "r redial escape hang up n notebook h hint q quit"
  if reply.place() == errand.clerk { return "enter carry on {always}" }
  if reply.place().kind is not :menu { return "u undo {always}" }
  if reply.dialled.is_empty() { "0 to 9 dial {always}" } else { "0 to 9 dial u undo {always}" }
}

// `scores` has one for each call about the errand, which is none if the call didn't succeed.
fn expected_errand_row(errand: Errand, scores: [Size?]) -> Text {
  row = "{errand.title} {scores.size} {par(errand)}"
  best = scores.filter_map(score => score).sorted().first() else return row
  "{row} {best} {if best == par(errand) { "★ at par" } else { "✓ done" }}"
}

fn check_calls(calls: [(Errand, Text)]) {
  var player = Player.new()
  var played = Played {}
  var scores = Map.of(Errand.all, errand => (errand, List<Size?>()))
  for (errand, typed) in calls {
    var keys = up.repeat(Errand.all.size) + down.repeat(Int(errand)) + "\r"
    played.ring(errand)
    for count in 0..=typed.size {
      rows = player.after(keys)
      expect rows[..rows.size - 1].join(" ")
        == expected_call(played, errand, scores[errand].size + 1)
      expect rows[rows.size - 1] == expected_help(played, errand)

      if count == typed.size { break }
      keys = typed[count..count + 1]
      played.type_keys(keys)
    }

    last = played.transcript[played.transcript.size - 1]
    scores[errand].push(if last.place() == errand.clerk { last.dialled.size } else { none })
    rows = player.after(escape)
    for listed, its_scores in scores { expect rows.has(expected_errand_row(listed, its_scores)) }
    done = scores.count((_, its_scores) => its_scores.any(score => score is not none))
    expect rows.has("╭ Things to do: {done} of 8 done ╮")
  }
}

// A call may be about one errand, and head for another's clerk.
test "the screen shows just what's said, the arrows that were earned and the lowest scores" (
  walks: Walks,
  mistaken: Errand?,
) {
  set_time_limit(120s)

  check_calls(walks.map(walk => (mistaken else walk.errand, keys_of(walk))))
}

test "every errand can be done at the keyboard, and a worse call doesn't spoil the score" {
  var calls = List<(Errand, Text)>()
  for detour in ["77", "", "8"] {
    for errand in Errand.all { calls.push((errand, detour + tour.solution(errand))) }
  }

  check_calls(calls)
}
