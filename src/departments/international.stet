// International takes the caller's word for where they are, and holds them to it.
import ../script { Script, aside, back, go, option }
import ./sales { play_offer }

pub const lobby = Script(
  "Welcome, bienvenue, willkommen to International, which is in Swindon.",
  [option(:one, "to tell us where you are", go(:whereabouts)), back(go(:main, "Bon voyage."))],
  [aside(:abroad, "WE SHALL SPEAK LOUDLY AND SLOWLY.")],
)

pub const whereabouts = Script("Kindly look out of the window.", [
  option(:one, "if it is raining in a familiar way", go(:international, "Our commiserations."))
    .but_if(
      [:abroad],
      go(:overseas, "Impossible, dear traveller. You are abroad. You told us so."),
    ),
  option(:two, "if you are abroad", go(:overseas, "How glamorous. We shan't check.", learns: [
    :abroad,
  ])),
  option(
    :three,
    "if you are on the Isle of Wight",
    go(:whereabouts, "Our lawyers are still looking into it."),
  ),
  back(go(:international)),
])

pub const overseas = Script(
  """
    Greetings, distant one. As we cannot imagine what time it is where you are, all our offices
    are open to you.
    """,
  [
    option(:one, "to hear the weather at home", go(:overseas, "(Eleven seconds of drizzle.)")),
    option(:two, "for travel insurance", play_offer("It comes free with something heavier.")),
    back(go(:international, "You may go back, but you may not go home.")),
  ],
)

pub const ingrid = Script("""
  "Night desk, Ingrid. You're not abroad, are you. I can hear your kettle. It's all right, nobody
  is. I used to be downstairs in Legacy Systems, with Stan. Is he still there? Somebody ought to
  ring him. You'd need a telephone with a dial, or to say that you had one."
  """)
