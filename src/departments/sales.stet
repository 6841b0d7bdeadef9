// Sales never forgets anything, however far the caller goes back.
import ../script { Script, Transfer, aside, back, go, option }

// Every way into the offer goes through here, so that it's always noted.
pub fn play_offer(remark: Str = "") -> Transfer { go(:offer, remark, learns: [:heard_offer]) }

pub const lobby = Script(
  "Congratulations! You have been specially selected, by pressing a button.",
  [
    option(:one, "for today's offer", play_offer()),
    option(:two, "for yesterday's offer", go(:sales, "It was much better. You should have rung.")),
    option(:three, "for business banking", go(:business)),
    back(go(:main, "You can leave Sales, but Sales never leaves you.")),
  ],
  [aside(:heard_offer, "Welcome back, warm lead.")],
)

pub const offer = Script(
  """
    Imagine a card so heavy that it comes with its own trolley. Imagine no interest, from anyone,
    ever. Imagine Tarry & Linger Platinum. There: you can never unhear that.
    """,
  [
    option(:one, "to say yes", go(:platinum)),
    option(:two, "to say no", go(:are_you_sure)),
    option(:three, "to be pestered later instead", go(:everyday, "It's a date!")),
    back(go(:sales)),
  ],
)

pub const are_you_sure = Script(
  "It sounded as if you said no. Are you sure that you aren't unsure?",
  [
    option(:one, "for yes", play_offer("That's the yes we were looking for!")),
    option(:two, "for no", play_offer("Then let's go over it again.")),
    back(go(:sales)),
  ],
)

pub const platinum = Script("""
  Welcome to Platinum! Our Platinum customers never have to wait on the phone. To make sure of
  that, we are ending this call.
  """)

pub const business = Script("Are you a business? Many people are, and show no symptoms.", [
  option(:one, "if you are a business", go(:boardroom, "We could tell from your voice.", learns: [
    :business,
  ])),
  option(:two, "if you are just a person", go(:sales, "Don't be so hard on yourself.")),
  back(go(:sales)),
])

pub const boardroom = Script(
  "Welcome, Chief Executive. Your complimentary crate of branded stress balls now goes wherever you go.",
  [
    option(:one, "to touch base", go(:main, "Base touched.")),
    option(:two, "to circle back", go(:boardroom, "Great meeting, everyone.")),
    option(:three, "to go global", go(:currency)),
    back(go(:sales, "Stepping down? You'll always be a business to us.")),
  ],
)

pub const retention = Script(
  "We're sorry to hear that you're leaving, and have locked the doors. What's this about?",
  [
    option(:one, "if you have found a better bank", go(:retention, "It's also us.")),
    option(:two, "if you are leaving in a huff", go(:gavin, "(An alarm. Running feet.)"))
      .but_if(
        [:heard_offer],
        go(:sales, "Nobody who has heard about Platinum could really mean that."),
      )
      .but_without(:upset, go(:feelings, "We have no huff on file for you. Please register one.")),
    back(go(:accounts, "We knew you'd stay.")),
  ],
)

pub const gavin = Script("""
  "Retention, Gavin, please don't go. I've got a target. Look, I'll tell you anything. Security has
  a side door into Legal. And never accept the terms while you're somebody: you come out as nobody.
  Terms first, then be you. Is that enough? Do you want my sandwich?"
  """)
