// The terms in which the departments write their menus.
import ./keypad { Button }
import ./memory { Fact, Memory }
import ./places { Place }

// What a button does. The caller hears the remark on the way, but isn't told about the facts.
pub data Transfer { to: Place, remark: Text, learns: List<Fact>, forgets: List<Fact> }

type Condition = knows_all(List<Fact>) | lacks(Fact)
type Diversion { condition: Condition, transfer: Transfer }

// A button that does something. It isn't read out if it has no label.
pub type Option {
  pub readonly button: Button,
  pub readonly label: Text?,
  diversions: List<Diversion> = [],
  usual: Transfer,
}

// Something that's added to a speech if the system knows this fact. These are the player's clues.
pub data Aside { fact: Fact, text: Text }

pub data Script { speech: Text, asides: List<Aside>, options: List<Option> }

// Removes the line breaks that are only there to suit the source file.
pub fn paragraph(text: Str) -> Text { text.replace("\n", " ") }

pub fn Script.new(speech: Str, options: [Option] = [], asides: [Aside] = []) -> Script {
  Script { speech: paragraph(speech), asides, options }
}

pub fn Script.option_for(self, button: Button) -> read Option? {
  claim match result {
    some(option) => option.button == button and @options.has(option)
    none => every option in @options { option.button != button }
  }

  @options.first_where(option => option.button == button)
}

pub fn go(to: Place, remark: Str = "", learns: [Fact] = [], forgets: [Fact] = []) -> Transfer {
  Transfer { to, remark, learns, forgets }
}

pub fn option(button: Button, label: Str, usual: Transfer) -> Option {
  Option { button, label: some(label), usual }
}

pub fn unlisted(button: Button, usual: Transfer) -> Option { Option { button, label: none, usual } }

// Each menu decides for itself where "back" is, and what's forgotten on the way.
pub fn back(usual: Transfer) -> Option { option(:star, "to go back", usual) }

pub fn aside(fact: Fact, text: Str) -> Aside { Aside { fact, text } }

// Diverts a caller of whom all these facts are known. The first diversion that applies is taken.
pub fn Option.but_if(take self, facts: [Fact], transfer: Transfer) -> Option {
  @diversions.push(Diversion { condition: :knows_all(facts), transfer })
  self
}

// Diverts a caller of whom this fact isn't known.
pub fn Option.but_without(take self, fact: Fact, transfer: Transfer) -> Option {
  @diversions.push(Diversion { condition: :lacks(fact), transfer })
  self
}

fn Condition.holds(self, memory: Memory) -> Bool {
  match self {
    :knows_all(facts) => facts.all(fact => memory.has(fact))
    :lacks(fact) => not memory.has(fact)
  }
}

spec fn applies(diversion: Diversion, memory: Memory) -> Bool {
  match diversion.condition {
    :knows_all(facts) => every fact in facts { memory.has(fact) }
    :lacks(fact) => not memory.has(fact)
  }
}

// The transfer that the script gives this caller: the first diversion that applies, if any does.
pub spec fn scripted_transfer(option: Option, memory: Memory) -> Transfer {
  at = option.diversions.find_where(diversion => applies(diversion, memory))
    else return option.usual
  option.diversions[at].transfer
}

pub fn Option.transfer(self, memory: Memory) -> read Transfer {
  claim result == scripted_transfer(self, memory)

  for diversion in @diversions {
    if diversion.condition.holds(memory) { return diversion.transfer }
  }

  @usual
}

test "the first diversion that applies is taken, or else the usual transfer" {
  informed = Memory.blank().changed([:heard_offer], [])
  once = option(:one, "", go(:main)).but_if([:heard_offer], go(:sales))
  expect once.transfer(Memory.blank()).to == :main and once.transfer(informed).to == :sales

  thrice = once.but_if([:heard_offer], go(:branch)).but_without(:heard_offer, go(:offer))
  expect thrice.transfer(Memory.blank()).to == :offer and thrice.transfer(informed).to == :sales
}
