// A helper for tests that are about everything that a player could ever hear.
import ./bank
import ./keypad { Button }
import ./places { Place }
import ./switchboard { Heard, Line }

// Returns each different thing that can be heard, with some buttons that lead to it.
pub fn everything_heard() -> Map<Heard, List<Button>> {
  var heard = Map<Heard, List<Button>>(), seen = Set.of([Line.answered()])
  var waiting = Deque<(Line, List<Button>)>()
  heard[switchboard.greeting()] = []
  waiting.push_back((Line.answered(), []))
  while waiting.pop_front() is some((line, route)) {
    if line.is_over() { continue }
    for button in Button.all {
      _ = heard.get_or_insert_by(line.reply_to(button), () => route + [button])
      next = line.after(button)
      if not seen.has(next) {
        seen.add(next)
        waiting.push_back((next, route + [button]))
      }
    }
  }

  heard
}

test "every aside can be heard" {
  heard = everything_heard().keys()
  for place in Place.all {
    for aside in bank.script_at(place).asides {
      expect heard.any(reply => reply.recording.place == place and reply.asides.has(aside.text))
    }
  }
}
