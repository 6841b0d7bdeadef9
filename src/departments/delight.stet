// Customer Delight answers the phone, and is thrilled about it.
import ../script { Script, aside, back, go, option }
import ./sales { play_offer }

pub const main_menu = Script(
  """
    Thank you for calling Tarry & Linger, the bank that's there for you eventually. Please listen
    carefully, as our options have changed, and so have we.
    """,
  [
    option(:one, "for everyday banking", go(:everyday))
      .but_if([:abroad], go(:international, "Everyday? On a day like yours? We won't hear of it!")),
    option(:two, "for exciting offers", go(:sales)),
    option(:three, "for Security", go(:security)),
    option(:four, "for travel and foreign money", go(:international)),
    back(go(:main, "There is nothing before the main menu.")),
  ],
  [aside(:abroad, "Wish we were there!")],
)

pub const everyday = Script(
  "Everyday banking! Available on selected days.",
  [
    option(:one, "for cards", go(:cards)),
    option(:two, "for accounts", go(:accounts)),
    option(:three, "for your local branch", go(:branch)),
    back(go(:main)),
  ],
  [aside(:verified, "And may we say, you sound just like yourself.")],
)

pub const cards = Script("Cards! Your flexible acquaintance.", [
  option(:one, "if your card is lost", go(:cards, "Have you tried your other coat?")),
  option(:two, "if your card is blocked", go(:raj, "Oh, it's you! Putting you through."))
    .but_without(:verified, go(:security, "We'd love to help, whoever you are. Come back as you.")),
  option(:three, "to put a puppy on your card", play_offer("Puppies are a Platinum feature!")),
  back(go(:everyday)),
])

pub const accounts = Script("Accounts! It's your money, in a sense.", [
  option(:one, "to change your address", go(:office_closed))
    .but_if([:abroad], go(:ingrid, "Goodness knows what time it is there. Trying the night desk.")),
  back(go(:everyday)),
])

pub const office_closed = Script("""
  You just missed us! Our office is closed at this time, which is any time in this country.
  Customers in other time zones are served around the clock. Goodbye!
  """)

pub const branch = Script(
  "Great news! Your local branch is now a wine bar. We have kept a cupboard.",
  [
    option(:one, "for opening hours", go(:branch, "The cupboard opens outwards.")),
    option(:two, "to speak to the cupboard", go(:doreen, "It's ringing. It's actually ringing."))
      .but_without(:heard_offer, play_offer("Connecting you now! But first, and only once:")),
    back(go(:everyday)),
  ],
  [aside(:heard_offer, "As an informed customer, you may knock.")],
)

pub const doreen = Script("""
  "Branch, Doreen speaking. Mind the mop. You sat through the Platinum thing, did you? It
  remembers, you know, right up until you hang up. It remembers all sorts. Tell it you're abroad
  and it's a different bank altogether."
  """)
