// What the telephone system has quietly noted about the caller, during one call.

pub type Fact =
  | heard_offer     // The caller has heard about the Platinum card.
  | verified        // The caller has passed Security's questions.
  | suspect         // The caller has failed them.
  | abroad          // The caller has claimed to be abroad.
  | rotary          // The caller has claimed to have a rotary telephone.
  | opted_out       // The caller has managed to refuse offers.
  | upset           // The caller has admitted to being less than delighted.
  | accepted_terms  // The caller has accepted the terms and conditions.
  | deceased        // The caller has reported their own death.
  | business        // The caller has claimed to be a business.
  | came_home       // The caller has been abroad, and has got back through Customs.

// A set of facts. It's a bit for each, since the search for par makes a great many of these.
pub type Memory { bits: u32 }

fn bit(fact: Fact) -> u32 { u32(1) << Int(fact) }

pub fn Memory.blank() -> Memory {
  claim every fact: Fact { not result.has(fact) }

  Memory { bits: 0 }
}

pub fn Memory.has(self, fact: Fact) -> Bool { (@bits & bit(fact)) != 0 }

pub fn Memory.changed(self, learns: [Fact], forgets: [Fact]) -> Memory {
  claim every fact: Fact {
    result.has(fact) == (learns.has(fact) or (@has(fact) and not forgets.has(fact)))
  }

  var bits = @bits
  for fact in forgets { bits &= ~bit(fact) }
  for fact in learns { bits |= bit(fact) }
  Memory { bits }
}

test "a fact is known from when it's learned until it's forgotten" (
  first: List<Fact>,
  forgotten: List<Fact>,
  later: List<Fact>,
  fact: Fact,
) {
  memory = Memory.blank().changed(first, []).changed(later, forgotten)
  expect memory.has(fact) == (later.has(fact) or (first.has(fact) and not forgotten.has(fact)))
}
