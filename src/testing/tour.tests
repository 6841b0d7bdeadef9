// A helper for tests that are about everything that a player could ever hear.
import ../errands { Errand }
import ../keypad { Button }
import ../switchboard { Heard, Line }

// Spoilers. They're written out so that a change that opens a shortcut is noticed.
pub table solution(errand: Errand) -> Str {
  :pen       => "21332"
  :card      => "31233312"
  :address   => "4122321"
  :name      => "1439385"
  :fee       => "522*63232"
  :alive     => "5111*31234321"
  :florins   => "2313*123221"
  :complaint => "2313*123122*4303220"
}

// Returns each line that a call can get to, nearest first, with the fewest buttons that lead to it.
pub fn every_line() -> Map<Line, List<Button>> {
  var lines = Map<Line, List<Button>>(), waiting = Deque<Line>()
  lines[Line.answered()] = []
  waiting.push_back(Line.answered())
  while waiting.pop_front() is some(line) {
    for button in Button.all {
      next = line.after(button)
      if not lines.has(next) {
        lines[next] = lines[line] + [button]
        waiting.push_back(next)
      }
    }
  }

  lines
}

// Returns each different thing that can be heard, with some buttons that lead to it.
pub fn everything_heard() -> Map<Heard, List<Button>> {
  var heard = Map<Heard, List<Button>>()
  heard[switchboard.greeting()] = []
  for line, route in every_line() {
    if line.is_over() { continue }
    for button in Button.all {
      _ = heard.get_or_insert_by(line.reply_to(button), () => route + [button])
    }
  }

  heard
}
