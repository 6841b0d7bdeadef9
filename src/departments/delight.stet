// Customer Delight answers the phone, and is thrilled about it.
import ../script { Script, aside, back, go, option }
import ./sales { play_offer }

pub const main_menu = Script(
  """
    Thank you for calling Tarry & Linger, the bank that's there for you eventually. Please listen
    carefully, as our options have changed, and so have we.
    """,
  [
    option(:one, "for everyday banking", go(:everyday)),
    option(:two, "for exciting offers", go(:sales)),
    back(go(:main, "There is nothing before the main menu.")),
  ],
)

pub const everyday = Script("Everyday banking! Available on selected days.", [
  option(:three, "for your local branch", go(:branch)),
  back(go(:main)),
])

pub const branch = Script(
  "Great news! Your local branch is now a wine bar. We have kept a cupboard.",
  [
    option(:one, "for opening hours", go(:branch, "The cupboard opens outwards.")),
    option(:two, "to speak to the cupboard", go(:doreen, "It's ringing. It's actually ringing."))
      .but_without(:heard_offer, play_offer("Connecting you now! But first, and only once:")),
    back(go(:everyday)),
  ],
  [aside(:heard_offer, "As an informed customer, you may knock.")],
)

pub const doreen = Script("""
  "Branch, Doreen speaking. Mind the mop. You sat through the Platinum thing, did you? It
  remembers, you know, right up until you hang up. It remembers all sorts. Tell it you're abroad
  and it's a different bank altogether."
  """)
