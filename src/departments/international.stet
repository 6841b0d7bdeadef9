// International takes the caller's word for where they are, and holds them to it.
import ../script { Script, aside, back, go, option }
import ./sales { play_offer }

pub const lobby = Script(
  "Welcome, bienvenue, willkommen to International, which is in Swindon.",
  [
    option(:one, "to tell us where you are", go(:whereabouts)),
    option(:two, "for foreign money", go(:currency)),
    back(go(:main, "Bon voyage.")),
  ],
  [
    aside(:abroad, "WE SHALL SPEAK LOUDLY AND SLOWLY."),
    aside(:came_home, "What a marvellous tan."),
  ],
)

pub const whereabouts = Script("Kindly look out of the window.", [
  option(:one, "if it is raining in a familiar way", go(:international, "Our commiserations."))
    .but_if(
      [:abroad],
      go(:overseas, "Impossible, dear traveller. You are abroad. You told us so."),
    ),
  option(:two, "if you are abroad", go(:overseas, "How glamorous. We shan't check.", learns: [
    :abroad,
  ])),
  option(
    :three,
    "if you are on the Isle of Wight",
    go(:whereabouts, "Our lawyers are still looking into it."),
  ),
  back(go(:international)),
])

pub const overseas = Script(
  """
    Greetings, distant one. As we cannot imagine what time it is where you are, all our offices
    are open to you.
    """,
  [
    option(:one, "to hear the weather at home", go(:overseas, "(Eleven seconds of drizzle.)")),
    option(:two, "for travel insurance", play_offer("It comes free with something heavier.")),
    option(:three, "to come home", go(:customs)),
    back(go(:international, "You may go back, but you may not go home.")),
  ],
)

pub const customs = Script("Have you anything to declare? Nobody comes home with nothing.", [
  option(
    :one,
    "for nothing to declare",
    go(:fraud, "Nothing? Step this way, please.", learns: [:suspect], forgets: [:verified]),
  ),
  option(
    :two,
    "to declare commercial goods",
    go(:international, "Stress balls. Very good. Welcome home.", learns: [:came_home], forgets: [
      :abroad,
    ]),
  ).but_without(:business, go(:overseas, "Only a business has those. You are deported.")),
  option(:three, "to declare your genius", go(:customs, "It is well within the allowance.")),
  back(go(:overseas)),
])

pub const currency = Script(
  "Bureau de change. We buy low and sell high, and thank you for your part in it.",
  [
    option(
      :one,
      "to change money back into pounds",
      go(:ottoline, "Ah, a returning traveller. One moment."),
    )
      .but_if([:abroad], go(:overseas, "Pounds are no use to you out there. Ask when you're home."))
      .but_without(:came_home, go(:currency, "Back? But you haven't been anywhere.")),
    option(:two, "for today's rates", go(:currency, "Worse.")),
    back(go(:international)),
  ],
)

pub const ingrid = Script("""
  "Night desk, Ingrid. You're not abroad, are you. I can hear your kettle. It's all right, nobody
  is. I used to be downstairs in Legacy Systems, with Stan. Is he still there? Somebody ought to
  ring him. You'd need a telephone with a dial, or to say that you had one."
  """)

pub const ottoline = Script("""
  "Currency, Ottoline. Home already? I've never been anywhere, I just do the accents. You know
  that voice on the menus? That's Beryl. She's real, she's on the top floor, and she does it all
  live. Zero is supposed to ring her. There's something about it at the back of the terms."
  """)
