// Legal regards everything that the caller has said as binding.
import ../script { Script, aside, back, go, option }
import ./sales { play_offer }

pub const lobby = Script(
  "You have reached Legal (\"Legal\"). By having heard this sentence, you agree to the next one. Good.",
  [
    option(:one, "for the terms and conditions", go(:terms)),
    option(:two, "for marketing preferences", go(:preferences)),
    option(:three, "to report a death", go(:bereavement)),
    back(go(:main, "Without prejudice.")),
  ],
  [
    aside(:opted_out, "The Caller is not to be sold anything, unless the Caller asks for it."),
    aside(:accepted_terms, "The Bank thanks you for your firstborn."),
  ],
)

pub const preferences = Script(
  """
    The Bank may play an offer to any Caller who attempts to leave, save where the Caller has
    clearly said otherwise, as follows.
    """,
  [
    option(:one, "if you do not wish not to receive offers", play_offer("As you wish.")),
    option(
      :two,
      "if you decline to refuse to go without offers",
      go(:legal, "Regrettably, that is valid.", learns: [:opted_out]),
    ),
    option(
      :three,
      "if you object to our failing to send offers",
      play_offer("Objection sustained."),
    ),
    back(go(:legal)),
  ],
)

pub const terms = Script(
  """
    Clause 1. "Money" means our money. Clause 2. The value of your patience may go down as well as
    further down. Clause 3. These terms, once accepted, supersede all prior understandings,
    including as to who you are.
    """,
  [
    option(:one, "to hear the rest", go(:more_terms)),
    option(:two, "to accept without listening", go(:terms, "Everybody tries that.")),
    back(go(:legal)),
  ],
)

pub const more_terms = Script(
  """
    Clause 906. A call belongs to whichever department has a claim on it. Clause 907. Should all
    six have a claim at once, a request for a human being shall be taken literally. Clause 908.
    That will not happen.
    """,
  [
    option(
      :one,
      "to accept",
      go(:legal, "Accepted, by whoever you now are.", learns: [:accepted_terms], forgets: [
        :verified,
      ]),
    ),
    option(:two, "to negotiate", go(:terms, "Certainly. Here is our counter-offer.")),
    back(go(:terms)),
  ],
)

pub const bereavement = Script("The Bank is, without admitting liability, sorry. Who has died?", [
  option(
    :one,
    "if it is somebody else",
    go(:bereavement, "We can only discuss that with the account holder."),
  ),
  option(:two, "if it is you", go(:estates, "Thank you for letting us know so promptly.", learns: [
    :deceased,
  ])),
  option(
    :three,
    "if nobody has yet, but you are still on hold",
    go(:hold, "Then please continue."),
  ),
  back(go(:legal)),
])

pub const estates = Script(
  """
    Welcome, late customer. Your overdraft will live on in our hearts. A death may be appealed only
    by the deceased, in person, under the terms and conditions.
    """,
  [
    option(
      :one,
      "to appeal",
      go(:morwenna, "Leave to appeal is granted. Please try to sound well."),
    )
      .but_without(:accepted_terms, go(:terms, "You died without accepting the terms."))
      .but_without(
        :verified,
        go(:estates, "Security has not confirmed that you are you. One does that beforehand."),
      ),
    option(:two, "to haunt the main menu", go(:main, "(A chill.)")),
    back(go(:legal, "One may go back. One does not come back.")),
  ],
)

pub const morwenna = Script("""
  "Estates, Morwenna speaking. Oh! You're a chatty one. They're mostly just breathing, or not. If
  you're ever after Ottoline in Currency, she only sees people who've been away and come home, and
  Customs won't let you home empty-handed. It's much the same here."
  """)
