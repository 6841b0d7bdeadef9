// Plays the game as a player has to, going only by what's said, so that a clue can't drift away
// from the option that it's about.
import ./bank
import ./call { Call }
import ./errands { Errand }
import ./hints
import ./keypad { Button }
import ./places { Department, Place }
import ./spelling { buttons_of }
import ./switchboard
import ./testing/tour

// Takes each option that's read out with these words.
fn choosing(take call: Call, choices: [Str]) -> Call {
  for words in choices {
    [prompt] = call.heard().recording.prompts.filter(prompt => prompt.label.contains(words))
      else panic("{call.place()} doesn't have just one option for {words}")
    call.press(prompt.button)
  }

  call
}

fn ring(choices: [Str]) -> Call { choosing(Call.new(:pen), choices) }

fn dialling(take call: Call, buttons: [Button]) -> Call {
  for button in buttons { call.press(button) }
  call
}

fn speech(call: Call) -> Text { call.heard().recording.speech }

// Returns the rest of the sentence that has these words.
fn what_follows(text: Str, words: Str) -> Text {
  (_, some(rest)) = text.cut_text(words) else panic("no {words} in {text}")
  rest.cut('.').0
}

fn follow_the_choir() -> Call {
  song = speech(ring(["everyday", "accounts", "a fee", "keep holding"]))
  word = what_follows(song, "main menu never will mention the ")
  dialling(ring([]), [Button.from_name(word) else panic("{word} isn't a button")])
}

const old_computer: List<Str> = ["everyday", "accounts", "spelled you wrong"]
const rotary: List<Str> = ["everyday", "using a telephone", "rotary"]

fn follow_the_directory(entry: Str) -> Call {
  expect speech(ring(old_computer + ["NOTICES"])).contains("INSTALLED FACING THE WALL")
  number = what_follows(speech(ring(old_computer + ["DIRECTORY"])), "{entry}: EXTENSION ")
  digits = buttons_of(number)
  dialling(ring(rotary + old_computer + ["EXTENSION"]), digits.reversed())
}

const typing_pool = "TYPING POOL (NAMES, SPELLING OF)"

test "the choir sings of the option that leads to the old computer" {
  expect follow_the_choir().place() == :legacy
}

test "each extension in the directory answers if it's dialled backwards" {
  expect follow_the_directory(typing_pool).place() == :stan
  expect follow_the_directory("FAX MACHINE").place() == :fax
}

test "the clues lead to every option that isn't read out" {
  var hidden = Set<(Place, Button)>()
  for place in Place.all {
    for option in bank.script_at(place).options {
      if option.label is none { hidden.add((place, option.button)) }
    }
  }

  var taken = Set<(Place, Button)>()
  for call in [
    follow_the_choir(),
    follow_the_directory(typing_pool),
    follow_the_directory("FAX MACHINE"),
  ] {
    for at, button in call.buttons {
      taken.add((switchboard.dial(call.buttons[..at]).place, button))
    }
  }

  expect hidden.difference(taken).keys() == []
}

const be_verified: List<Str> = ["Security", "you are you", "no idea", "none of our business"]
const accept_terms: List<Str> = ["small print", "terms", "the rest", "accept"]
const be_abroad: List<Str> = ["travel", "where you are", "abroad"]

test "Security's tips give the one right answer to each of its questions" {
  tips = speech(ring(["Security", "tips"]))
  expect tips.contains("no genuine customer has ever remembered a password")
  expect tips.contains("never give personal details")
  expect ring(be_verified).place() == :cleared

  question = ring(be_verified[..each(2, 3)])
  answers = question.heard().recording.prompts.filter(prompt => prompt.button != :star)
  expect answers.count(answer => dialling(question, [answer.button]).place() != :fraud) == 1
}

test "Hugh names six departments just when the terms say that a human being will answer" {
  set_time_limit(120s)
  expect speech(ring(["small print", "terms", "the rest"])).contains("Should all six have a claim")
  for line, _ in tour.every_line() {
    if line.place != :hugh { continue }
    asides = line.reply_to(:seven).asides  // Seven does nothing, so Hugh says it all again.
    is_all_six = Department.all.all(department => {
      asides.any(aside => aside.starts_with("{department.title} has a claim"))
    })

    expect (line.after(:star).after(:zero).place == :beryl) == is_all_six
  }
}

// The last of the neighbour's hints has `words`, and doing as she says takes these options.
data Advice { words: Text, choices: List<Str> }

table advice(errand: Errand) -> Advice {
  :pen       => Advice {
    words: "until you've heard the offer. You could always volunteer",
    choices: ["offers", "today's", "pestered later", "branch", "speak"],
  }
  :card      => Advice {
    words: "Insure your identity, and ask to be pestered later",
    choices: be_verified + ["insure your identity", "pestered later", "cards", "blocked"],
  }
  :address   => Advice {
    words: "Ask about travel insurance",
    choices: be_abroad + ["travel insurance", "pestered later", "accounts", "address"],
  }
  :name      => Advice { words: "Dial the extension backwards", choices: [] }
  :fee       => Advice {
    words: "Opt out, tell them how they're doing, and let the whale make it worse",
    choices: ["small print", "marketing", "decline", "go back", "how we're doing", "other"]
      + ["making it worse", "close your account", "huff"],
  }
  :alive     => Advice {
    words: "Accept the terms, prove that you're you, ask to hear your rights, and then die",
    choices: accept_terms
      + ["go back"]
      + be_verified
      + ["your rights", "death", "it is you", "appeal"],
  }
  :florins   => Advice {
    words: "Be a business, go global, and then go back",
    choices: ["offers", "business", "a business", "go global", "go back", "where you are", "abroad"]
      + ["come home", "goods", "foreign money", "pounds"],
  }
  :complaint => Advice {
    words: "Be upset, a business, a suspect, abroad, dead and on a rotary phone. Then press 0",
    choices: rotary
      + ["small print", "death", "it is you", "haunt"]
      + be_abroad
      + ["come home", "nothing", "innocence", "worse", "a fee", "go back"]
      + ["offers", "business", "a business", "touch base", "human being"],
  }
}

test "doing as the neighbour says reaches the errand's clerk" {
  errand = each(Errand.all)
  Advice { words, choices } = advice(errand)
  expect hints.about(errand).last() is some(hint) and hint.contains(words)

  // Stan's is the only route with options that aren't read out.
  call = if errand == :name { follow_the_directory(typing_pool) } else { ring(choices) }
  expect call.place() == errand.clerk
}

// A hint or a clerk says these words. If they're true, each list of options leads to its place.
data Tip { words: Text, trials: List<(List<Str>, Place)> }

const unblock: List<Str> = ["everyday", "cards", "blocked"]
const knock: List<Str> = ["branch", "speak"]
const opt_out: List<Str> = ["small print", "marketing", "decline", "go back"]
const leave_upset: List<Str> = ["how we're doing", "other", "worse", "close your account", "huff"]
const die: List<Str> = ["death", "it is you"]
const be_global: List<Str> = ["offers", "business", "a business", "go global", "go back"]
const to_main: List<Str> = ["go back", "go back"]

const tip_offs = [
  Tip {
    words: "Try the branch. If they fob you off, don't hang up. Try it again on the same call",
    trials: [(["everyday"] + knock + ["pestered later"] + knock, :doreen)],
  },
  Tip {
    words: "Listen to Security's tips before you answer its questions",
    trials: [(["Security", "tips", "go back"] + be_verified[1..], :cleared)],
  },
  Tip {
    words: "Security forgets you if you go back, or if you ask for the main menu",
    trials: [
      (be_verified + to_main + unblock, :security),
      (be_verified + ["main menu"] + unblock, :security),
    ],
  },
  Tip {
    words: "never go back if you can go sideways",
    trials: [(be_verified + ["your rights", "go back"] + unblock, :raj)],
  },
  Tip {
    words: "The office is only ever shut in this country",
    trials: [(["everyday", "accounts", "address"], :office_closed)],
  },
  Tip {
    words: "Once you're abroad, the main menu won't let you into everyday banking",
    trials: [(be_abroad + to_main + ["everyday"], :international)],
  },
  Tip {
    words: "Tell it you're abroad and it's a different bank altogether",
    trials: [(be_abroad + ["go back", "foreign money", "pounds"], :overseas)],
  },
  Tip {
    words: "Or have a word with Hugh",
    trials: [(be_abroad + to_main + ["human being", "dress", "address"], :ingrid)],
  },
  Tip {
    words: "Names are on the old computer, which only likes old telephones. Ask for help with yours",
    trials: [(old_computer + ["EXTENSION"], :legacy)],
  },
  Tip {
    words: "You'd need a telephone with a dial, or to say that you had one",
    trials: [(rotary + old_computer + ["EXTENSION"], :extension)],
  },
  Tip {
    words: "Read the directory and the notices on one call, and dial on another. Going back wipes it",
    trials: [
      (rotary + old_computer + ["DIRECTORY", "go back", "EXTENSION"], :legacy),
      (rotary + old_computer + ["NOTICES", "go back", "EXTENSION"], :legacy),
    ],
  },
  Tip {
    words: "come down here and press star, and it's gone",
    trials: [
      (["offers", "today's"] + to_main + old_computer + ["go back", "everyday"] + knock, :offer),
    ],
  },
  Tip {
    words: "Try closing your account. You'll need Legal to stop them playing the offer",
    trials: [
      (["everyday", "accounts", "close"], :offer),
      (opt_out + ["everyday", "accounts", "close"], :retention),
    ],
  },
  Tip {
    words: "Retention wants a huff on file, and it won't believe you if you've heard the offer",
    trials: [
      (opt_out + ["everyday", "accounts", "close", "huff"], :feelings),
      (["offers", "today's"] + to_main + opt_out + leave_upset, :sales),
    ],
  },
  Tip {
    words: "You can't appeal a death until you've reported it, and there are things to do first",
    trials: [
      (["small print"] + die + ["appeal"], :terms),
      (accept_terms + die + ["appeal"], :estates),
    ],
  },
  Tip {
    words: "The terms undo Security, and the dead can't pass Security",
    trials: [(["small print"] + die + ["haunt", "Security", "you are you"], :estates)],
  },
  Tip {
    words: "Security has a side door into Legal. And never accept the terms while you're somebody",
    trials: [(be_verified + ["your rights"] + accept_terms[1..] + die + ["appeal"], :estates)],
  },
  Tip {
    words: "They only change money back for someone who's been abroad and come home",
    trials: [(["travel", "foreign money", "pounds"], :currency)],
  },
  Tip {
    words: "Customs wants you to have goods. Sales gives some to every business",
    trials: [(be_global + be_abroad[1..] + ["come home", "goods"], :international)],
  },
  Tip {
    words: "Customs won't let you home empty-handed",
    trials: [
      (be_abroad + ["come home", "goods"], :overseas),
      (be_abroad + ["come home", "nothing"], :fraud),
    ],
  },
  // What Hugh and the terms then say is tested above.
  Tip {
    words: "Listen to the terms, right to the end. And Hugh keeps count for you",
    trials: [(accept_terms[..3], :more_terms)],
  },
  Tip {
    words: "Each department remembers one thing that makes you its problem. You need all six at once",
    trials: [(rotary + ["human being"], :hugh)],
  },
  Tip {
    words: "Zero is supposed to ring her. There's something about it at the back of the terms",
    trials: [(["human being"], :hugh), (accept_terms[..3], :more_terms)],
  },
]

test "what the neighbour and the clerks let slip is true when it's tried" {
  tip = each(tip_offs)
  for (choices, place) in tip.trials { expect ring(choices).place() == place }
}

test "each hint and each clerk's gossip is tried, in the words that are really said" {
  // Beryl is the last, and has nothing to give away.
  gossip = Errand.all
    .filter(errand => errand.clerk != :beryl)
    .map(errand => bank.script_at(errand.clerk).speech)
  said = gossip + Errand.all.flat_map(errand => hints.about(errand))
  tried = tip_offs.map(tip => tip.words) + Errand.all.map(errand => advice(errand).words)
  expect tried.filter(words => not said.any(text => text.contains(words))) == []
  expect said.filter(text => not tried.any(words => text.contains(words))) == []
}

test "the choir's option makes par for Stan, as the neighbour says" {
  expect hints.about(:name).any(hint => hint.contains("For par, stay on hold until the choir"))
  at_legacy = dialling(ring(rotary), follow_the_choir().buttons)
  extension = follow_the_directory(typing_pool).buttons.last_items(2)
  call = dialling(choosing(at_legacy, ["EXTENSION"]), extension)
  expect call.place() == :stan and call.buttons.size == errands.pars.of_errand(:name)
}
