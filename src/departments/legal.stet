// Legal regards everything that the caller has said as binding.
import ../script { Script, aside, back, go, option }
import ./sales { play_offer }

pub const lobby = Script(
  "You have reached Legal (\"Legal\"). By having heard this sentence, you agree to the next one. Good.",
  [
    option(:two, "for marketing preferences", go(:preferences)),
    back(go(:main, "Without prejudice.")),
  ],
  [aside(:opted_out, "The Caller is not to be sold anything, unless the Caller asks for it.")],
)

pub const preferences = Script(
  """
    The Bank may play an offer to any Caller who attempts to leave, save where the Caller has
    clearly said otherwise, as follows.
    """,
  [
    option(:one, "if you do not wish not to receive offers", play_offer("As you wish.")),
    option(
      :two,
      "if you decline to refuse to go without offers",
      go(:legal, "Regrettably, that is valid.", learns: [:opted_out]),
    ),
    option(
      :three,
      "if you object to our failing to send offers",
      play_offer("Objection sustained."),
    ),
    back(go(:legal)),
  ],
)
