// Plays the game as a player has to, going only by what's said, so that a clue can't drift away
// from the option that it's about.
import ./bank
import ./call { Call }
import ./errands { Errand }
import ./hints
import ./keypad { Button }
import ./places { Department, Place }
import ./tour
import ./switchboard

// Takes each option that's read out with these words.
fn choosing(take call: Call, choices: [Str]) -> Call {
  for words in choices {
    [prompt] = call.heard().recording.prompts.filter(prompt => prompt.label.contains(words))
      else panic("{call.place()} doesn't have just one option for {words}")
    call.press(prompt.button)
  }

  call
}

fn ring(choices: [Str]) -> Call { choosing(Call.new(:pen), choices) }

fn dialling(take call: Call, buttons: [Button]) -> Call {
  for button in buttons { call.press(button) }
  call
}

fn speech(call: Call) -> Text { call.heard().recording.speech }

// Returns the rest of the sentence that has these words.
fn what_follows(text: Str, words: Str) -> Text {
  (_, some(rest)) = text.cut_text(words) else panic("no {words} in {text}")
  rest.cut('.').0
}

fn follow_the_choir() -> Call {
  song = speech(ring(["everyday", "accounts", "a fee", "keep holding"]))
  word = what_follows(song, "main menu never will mention the ")
  dialling(ring([]), [Button.from_name(word) else panic("{word} isn't a button")])
}

const old_computer: List<Str> = ["everyday", "accounts", "spelled you wrong"]
const rotary: List<Str> = ["everyday", "using a telephone", "rotary"]

fn follow_the_directory(entry: Str) -> Call {
  expect speech(ring(old_computer + ["NOTICES"])).contains("INSTALLED FACING THE WALL")
  number = what_follows(speech(ring(old_computer + ["DIRECTORY"])), "{entry}: EXTENSION ")
  digits = keypad.parse(number) else panic("{number} isn't an extension")
  dialling(ring(rotary + old_computer + ["EXTENSION"]), digits.reversed())
}

const typing_pool = "TYPING POOL (NAMES, SPELLING OF)"

test "the choir sings of the option that leads to the old computer" {
  expect follow_the_choir().place() == :legacy
}

test "each extension in the directory answers if it's dialled backwards" {
  expect follow_the_directory(typing_pool).place() == :stan
  expect follow_the_directory("FAX MACHINE").place() == :fax
}

test "the clues lead to every option that isn't read out" {
  var hidden = Set<(Place, Button)>()
  for place in Place.all {
    for option in bank.script_at(place).options {
      if option.label is none { hidden.add((place, option.button)) }
    }
  }

  var taken = Set<(Place, Button)>()
  for call in [
    follow_the_choir(),
    follow_the_directory(typing_pool),
    follow_the_directory("FAX MACHINE"),
  ] {
    for at, button in call.buttons {
      taken.add((switchboard.dial(call.buttons[..at]).place, button))
    }
  }

  expect hidden.difference(taken).keys() == []
}

const be_verified: List<Str> = ["Security", "you are you", "no idea", "none of our business"]
const accept_terms: List<Str> = ["small print", "terms", "the rest", "accept"]
const be_abroad: List<Str> = ["travel", "where you are", "abroad"]

test "Security's tips give the one right answer to each of its questions" {
  tips = speech(ring(["Security", "tips"]))
  expect tips.contains("no genuine customer has ever remembered a password")
  expect tips.contains("never give personal details")
  expect ring(be_verified).place() == :cleared

  question = ring(be_verified[..each(2, 3)])
  answers = question.heard().recording.prompts.filter(prompt => prompt.button != :star)
  expect answers.count(answer => dialling(question, [answer.button]).place() != :fraud) == 1
}

test "Hugh names six departments just when the terms say that a human being will answer" {
  set_time_limit(120s)
  expect speech(ring(["small print", "terms", "the rest"])).contains("Should all six have a claim")
  for line, _ in tour.every_line() {
    if line.place != :hugh { continue }
    asides = line.reply_to(:seven).asides  // Seven does nothing, so Hugh says it all again.
    is_all_six = Department.all.all(department => {
      asides.any(aside => aside.starts_with("{department.title} has a claim"))
    })

    expect (line.after(:star).after(:zero).place == :beryl) == is_all_six
  }
}

// The last of the neighbour's hints has `words`, and doing as she says takes these options.
data Advice { words: Text, choices: List<Str> }

table advice(errand: Errand) -> Advice {
  :pen       => Advice {
    words: "until you've heard the offer. You could always volunteer",
    choices: ["offers", "today's", "pestered later", "branch", "speak"],
  }
  :card      => Advice {
    words: "Insure your identity, and ask to be pestered later",
    choices: be_verified + ["insure your identity", "pestered later", "cards", "blocked"],
  }
  :address   => Advice {
    words: "Ask about travel insurance",
    choices: be_abroad + ["travel insurance", "pestered later", "accounts", "address"],
  }
  :name      => Advice { words: "Dial the extension backwards", choices: [] }
  :fee       => Advice {
    words: "Opt out, tell them how they're doing, and let the whale make it worse",
    choices: ["small print", "marketing", "decline", "go back", "how we're doing", "other"]
      + ["making it worse", "close your account", "huff"],
  }
  :alive     => Advice {
    words: "Accept the terms, prove that you're you, ask to hear your rights, and then die",
    choices: accept_terms
      + ["go back"]
      + be_verified
      + ["your rights", "death", "it is you", "appeal"],
  }
  :florins   => Advice {
    words: "Be a business, go global, and then go back",
    choices: ["offers", "business", "a business", "go global", "go back", "where you are", "abroad"]
      + ["come home", "goods", "foreign money", "pounds"],
  }
  :complaint => Advice {
    words: "Be upset, a business, a suspect, abroad, dead and on a rotary phone. Then press 0",
    choices: rotary
      + ["small print", "death", "it is you", "haunt"]
      + be_abroad
      + ["come home", "nothing", "innocence", "worse", "a fee", "go back"]
      + ["offers", "business", "a business", "touch base", "human being"],
  }
}

test "doing as the neighbour says reaches the errand's clerk" {
  errand = each(Errand.all)
  Advice { words, choices } = advice(errand)
  expect hints.about(errand).last() is some(hint) and hint.contains(words)

  // Stan's is the only route with options that aren't read out.
  call = if errand == :name { follow_the_directory(typing_pool) } else { ring(choices) }
  expect call.place() == errand.clerk
}
