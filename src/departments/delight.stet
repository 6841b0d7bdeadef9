// Customer Delight answers the phone, and is thrilled about it.
import ../memory { Fact }
import ../script { Script, aside, back, go, option, unlisted }
import ./sales { play_offer }

// What gives each of the six departments a claim on a call.
const one_claim_each: List<Fact> = [:upset, :business, :suspect, :abroad, :deceased, :rotary]

pub const main_menu = Script(
  """
    Thank you for calling Tarry & Linger, the bank that's there for you eventually. Please listen
    carefully, as our options have changed, and so have we.
    """,
  [
    option(:one, "for everyday banking", go(:everyday))
      .but_if([:abroad], go(:international, "Everyday? On a day like yours? We won't hear of it!")),
    option(:two, "for exciting offers", go(:sales)),
    option(:three, "for Security", go(:security)),
    option(:four, "for travel and foreign money", go(:international))
      .but_if([:business], go(:boardroom, "Businesses don't take holidays, silly!")),
    option(:five, "for the small print", go(:legal)).but_if(
      [:suspect],
      go(:security, "Suspects may not read the small print. It gives them ideas."),
    ),
    option(:six, "to tell us how we're doing", go(:feelings))
      .but_if([:upset], go(:whale, "We remember how we're doing.")),
    unlisted(:nine, go(:legacy, "(A clunk, and a smell of warm dust.)")),
    option(:zero, "to speak to a human being", go(:hugh)).but_if(
      one_claim_each,
      go(:beryl, "Your call belongs to... to... it's not my... oh, for heaven's sake. Hang on."),
    ),
    back(go(:main, "There is nothing before the main menu.")),
  ],
  [aside(:abroad, "Wish we were there!"), aside(:deceased, "We're so sorry for your loss of you.")],
)

pub const everyday = Script(
  "Everyday banking! Available on selected days.",
  [
    option(:one, "for cards", go(:cards)),
    option(:two, "for accounts", go(:accounts)),
    option(:three, "for your local branch", go(:branch)),
    option(:four, "for help with using a telephone", go(:telephone_help)),
    back(go(:main)),
  ],
  [aside(:verified, "And may we say, you sound just like yourself.")],
)

pub const cards = Script("Cards! Your flexible acquaintance.", [
  option(:one, "if your card is lost", go(:cards, "Have you tried your other coat?")),
  option(:two, "if your card is blocked", go(:raj, "Oh, it's you! Putting you through."))
    .but_without(:verified, go(:security, "We'd love to help, whoever you are. Come back as you.")),
  option(:three, "to put a puppy on your card", play_offer("Puppies are a Platinum feature!")),
  back(go(:everyday)),
])

pub const accounts = Script(
  "Accounts! It's your money, in a sense.",
  [
    option(:one, "to change your address", go(:office_closed)).but_if(
      [:abroad],
      go(:ingrid, "Goodness knows what time it is there. Trying the night desk."),
    ),
    option(
      :two,
      "to query a fee",
      go(:hold, "Fees are refunded only to customers who are leaving. But do hold!"),
    ),
    option(
      :three,
      "to close your account",
      play_offer("Of course! But before you go, as Legal permits:"),
    )
      .but_if(
        [:opted_out],
        go(:retention, "We'd play you an offer, but somebody has been to Legal."),
      ),
    option(
      :four,
      "if we have spelled you wrong",
      go(:legacy, "Names are kept on the old computer."),
    ),
    back(go(:everyday)),
  ],
  [aside(:upset, "(The whale has followed you here.)")],
)

pub const office_closed = Script("""
  You just missed us! Our office is closed at this time, which is any time in this country.
  Customers in other time zones are served around the clock. Goodbye!
  """)

pub const branch = Script(
  "Great news! Your local branch is now a wine bar. We have kept a cupboard.",
  [
    option(:one, "for opening hours", go(:branch, "The cupboard opens outwards.")),
    option(
      :two,
      "to speak to the cupboard",
      play_offer("Connecting you now! But first, and only once:"),
    )
      .but_if([:heard_offer], go(:doreen, "It's ringing. It's actually ringing."))
      .but_if(
        [:opted_out],
        go(:branch, "We must play you an offer first, and we mustn't. Oh dear!"),
      ),
    back(go(:everyday)),
  ],
  [aside(:heard_offer, "As an informed customer, you may knock.")],
)

pub const telephone_help = Script("We want everybody to be able to not get through.", [
  option(:one, "if you can't hear this", go(:telephone_help, "We said: IF YOU CAN'T HEAR THIS.")),
  option(:two, "if you are holding it upside down", go(:telephone_help, "!pleh ot yppaH")),
  option(
    :three,
    "if you have a rotary telephone, with no buttons",
    go(:main, "How vintage! We'll start again, and go round more slowly.", learns: [:rotary]),
  ),
  back(go(:everyday)),
])

pub const hold = Script("You are number four in the queue! (A pan pipe attempts Vivaldi.)", [
  option(:one, "to keep holding", go(:still_on_hold)),
  option(:two, "to have us call you back", go(:call_back)),
  back(go(:main, "Your place in the queue has gone to a good home.")),
])

pub const still_on_hold = Script(
  """
    You are number six in the queue! (A choir sings: "Tarry and Linger, we're doing just fine. Our
    main menu never will mention the nine.")
    """,
  [
    option(:one, "to keep holding", go(:hold, "Two people ahead of you have given up!")),
    option(:two, "to have us call you back", go(:call_back)),
    back(go(:main, "Oh, and you were so nearly fifth.")),
  ],
)

pub const call_back = Script("We'll ring you the moment that you're in the bath. Goodbye!")

pub const feelings = Script("Your feedback matters! How delighted are you today?", [
  option(:one, "for very", play_offer("Then you'll adore this.")),
  option(:two, "for extremely", go(:survey)),
  option(:three, "for other", go(:whale, "Uh-oh! Somebody's in a huff.", learns: [:upset])),
  back(go(:main, "We'll put you down as thrilled.")),
])

pub const whale = Script(
  "Welcome to the Calm Space. Breathe in. Hold. Your breath is important to us. (A whale begins.)",
  [
    option(:one, "if you feel better now", go(:main, "Huff withdrawn!", forgets: [:upset])),
    option(:two, "if the whale is making it worse", go(:accounts, "Try looking at your money.")),
    back(go(:feelings, "Stepping back is a sign of healing. Huff withdrawn!", forgets: [:upset])),
  ],
)

pub const survey = Script("""
  Five stars! As you have no problems whatsoever, we've freed up the line for somebody who does.
  """)

pub const doreen = Script("""
  "Branch, Doreen speaking. Mind the mop. You sat through the Platinum thing, did you? It
  remembers, you know, right up until you hang up. It remembers all sorts. Tell it you're abroad
  and it's a different bank altogether."
  """)

pub const hugh = Script(
  """
    Hi! I'm Hugh, a Human Being (TM). In a few words, tell me why you're calling. (You do.) Great!
    I nearly heard that.
    """,
  [
    option(
      :one,
      "if you said \"change of a dress\"",
      go(:accounts, "I love dresses, with my body!"),
    ),
    option(:two, "if you said \"mortgage my horse\"", go(:business, "That sounds commercial!")),
    option(:three, "if you said \"I'm in the dead\"", go(:bereavement, "Awesome!")),
    option(
      :four,
      "if you said something much shorter",
      go(:hold, "I don't know how to do that to myself."),
    ),
    back(go(:main, "I'll miss you, CUSTOMER_NAME.")),
  ],
  [
    aside(:upset, "Customer Delight has a claim on your huff."),
    aside(:business, "Sales has a claim on your business."),
    aside(:suspect, "Security has a claim on your fingerprints."),
    aside(:abroad, "International has a claim on your passport."),
    aside(:deceased, "Legal has a claim on your remains."),
    aside(:rotary, "Legacy Systems has a claim on your telephone."),
  ],
)

pub const beryl = Script("""
  It is the voice of the menus, but with its shoes off. "Hello? This is Beryl. It says here that
  you're a dead company, abroad, wanted for fraud, on a rotary phone, in a huff. Thirty-eight years
  I've been reading these out, and nobody has ever been put through. Are you all right, dear?"
  """)
