// A slow, plain model for the screens' tests: somebody who listens in on every call, and keeps a
// transcript. It uses nothing from the notebook.
import ../errands { Errand }
import ../game { Game }
import ../keypad { Button }
import ../places { Place }
import ../switchboard { Heard, Prompt, dial }
import ./tour

// A call that begins as the errand's solution does, so that generated calls get deep into the bank.
pub data Walk { errand: Errand, head_start: u8, choices: Choices }
pub type Choices = List<u8> where it.size <= 20
pub type Walks = List<Walk> where it.size <= 8

// Most of a menu's options are its first few. A `u` takes back a key.
const likely_keys = "1112223334567890**uuuu"

pub fn keys_of(walk: Walk) -> Text {
  solution = tour.solution(walk.errand)
  var keys: Text = solution[..walk.head_start % (solution.size + 1)]
  for choice in walk.choices { keys.push(likely_keys[choice % likely_keys.size]) }
  keys
}

// What the bank said, and the keys that stood at the time.
pub data Reply { dialled: List<Button>, heard: Heard }

pub data Played { game: Game = Game.new(), errand: Errand = :pen, transcript: List<Reply> = [] }

pub fn Played.ring(edit self, errand: Errand) {
  @game.ring(errand)
  @errand = errand
  @transcript.push(Reply { dialled: [], heard: switchboard.greeting() })
}

pub fn Played.press(edit self, button: Button) {
  @game.press(button)
  before = @transcript[@transcript.size - 1].dialled
  line = dial(before)
  if line.place.kind is :menu {
    @transcript.push(Reply { dialled: before + [button], heard: line.reply_to(button) })
  }
}

// The caller hears again what they heard before the last key.
pub fn Played.undo(edit self) {
  @game.undo()
  now = @transcript[@transcript.size - 1]
  if now.dialled.is_empty() or now.place() == @errand.clerk { return }
  earlier = @transcript.last_where(reply => reply.dialled.size == now.dialled.size - 1)
  @transcript.push(earlier else panic("the call had no start"))
}

pub fn Played.type_keys(edit self, keys: Str) {
  for key in keys.chars {
    if key == 'u' {
      @undo()
    } else {
      @press(Button.all.first_where(button => button.symbol == key) else panic("not a key"))
    }
  }
}

pub fn Played.make_call(edit self, errand: Errand, buttons: [Button]) {
  @ring(errand)
  for button in buttons { @press(button) }
}

pub fn play(walks: [Walk]) -> Played {
  var played = Played {}
  for walk in walks {
    played.ring(walk.errand)
    played.type_keys(keys_of(walk))
  }

  played
}

// Makes these calls, all about the pen.
pub fn play_calls(calls: [Str]) -> Played {
  var played = Played {}
  for keys in calls {
    played.ring(:pen)
    played.type_keys(keys)
  }

  played
}

// Makes a call for each different thing that can be heard.
pub fn play_everything() -> Played {
  var played = Played {}
  for _, route in tour.everything_heard() { played.make_call(:pen, route) }
  played
}

pub fn Reply.place(self) -> Place { @heard.recording.place }

pub fn Played.arrivals_at(self, place: Place) -> List<Reply> {
  @transcript.filter(reply => reply.place() == place)
}

pub fn Played.presses_at(self, place: Place) -> List<Reply> {
  @transcript.filter(reply => reply.heard.step?.from == place)
}

// The places that have been heard, by department and then as they were found.
pub fn Played.places(self) -> List<Place> {
  Set.of(@transcript.map(reply => reply.place())).keys().sorted_by(place => Int(place.department))
}

// The earliest of the replies with the fewest keys.
fn shortest_route(replies: [Reply]) -> List<Button> {
  replies.sorted_by(reply => reply.dialled.size)[0].dialled
}

fn Played.presses_of(self, place: Place, symbol: Char) -> List<Reply> {
  @presses_at(place).filter(reply => reply.heard.step?.button.symbol == symbol)
}

const key_order = "1234567890*"

// Each option that was read out and never pressed, with its menu and the way there.
pub fn Played.untried(self) -> List<(Place, Prompt, List<Button>)> {
  var untried = List<(Place, Prompt, List<Button>)>()
  for place in @places() {
    arrivals = @arrivals_at(place)
    read_out = Set.of(arrivals.flat_map(reply => reply.heard.recording.prompts))
    for symbol in key_order.chars {
      for prompt in read_out {
        if prompt.button.symbol == symbol and @presses_of(place, symbol).is_empty() {
          untried.push((place, prompt, shortest_route(arrivals)))
        }
      }
    }
  }

  untried
}

// One of the places that a key has led to, when it has led to several.
pub data Fork {
  menu: Place,
  symbol: Char,
  label: Text?,
  to: Place,
  route: List<Button>,
  evidence: List<Text>,
}

// What happened on a call before its last key, with each thing where it first comes.
fn story_before(dialled: [Button]) -> List<Text> {
  var story = Set<Text>()
  for at, button in dialled {
    menu = dial(dialled[..at]).place.title
    story.add("heard {menu}")
    if at < dialled.size - 1 { story.add("pressed {button.symbol} at {menu}") }
  }

  story.keys()
}

fn is_before_all(thing: Text, presses: [Reply]) -> Bool {
  presses.all(reply => story_before(reply.dialled).has(thing))
}

pub fn Played.forks(self) -> List<Fork> {
  var forks = List<Fork>()
  for menu in @places() {
    prompts = @arrivals_at(menu)[0].heard.recording.prompts
    for symbol in key_order.chars {
      presses = @presses_of(menu, symbol)
      by_place = presses.group_by(reply => reply.place())
      if by_place.size < 2 { continue }

      for to, alike in by_place {
        route = shortest_route(alike)
        evidence = story_before(route)
          .filter(thing => is_before_all(thing, alike) and not is_before_all(thing, presses))
        label = prompts.first_where(prompt => prompt.button.symbol == symbol)?.label
        forks.push(Fork { menu, symbol, label, to, route, evidence })
      }
    }
  }

  forks
}
