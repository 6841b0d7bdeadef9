// Security forgets who the caller is as soon as they go back, but it never forgets a suspect.
import ../script { Script, Transfer, aside, back, go, option }
import ./sales { play_offer }

fn accuse(remark: Str) -> Transfer { go(:fraud, remark, learns: [:suspect], forgets: [:verified]) }

fn sign_out(remark: Str = "") -> Transfer { go(:security, remark, forgets: [:verified]) }

pub const lobby = Script(
  "This is Security. Or is it? You did not check. That has been noted.",
  [
    option(:one, "to prove that you are you", go(:password, forgets: [:verified]))
      .but_if([:suspect], go(:fraud, "We know exactly who you are."))
      .but_if([:deceased], go(:estates, "You are not you. You are the late you.")),
    option(:two, "for tips on staying safe", go(:safety_tips)),
    back(go(:main, "This conversation did not happen.", forgets: [:verified])),
  ],
  [aside(:suspect, "Please stay on the line. A little longer. Nearly got it.")],
)

pub const safety_tips = Script(
  """
    Know the signs. Fraudsters come prepared: no genuine customer has ever remembered a password.
    And never give personal details to anyone over the telephone, least of all a bank.
    """,
  [
    option(
      :one,
      "to hear a bonus tip",
      go(:safety_tips, "Never retrace your steps. Use side doors."),
    ),
    back(sign_out()),
  ],
)

pub const password = Script("Question one. Do you remember your memorable word?", [
  option(:one, "if you do", accuse("Do you, now.")),
  option(:two, "if you have no idea", go(:first_pet, "Correct.")),
  option(:three, "if it is written on your card", accuse("And how would you know that?")),
  back(sign_out()),
])

pub const first_pet = Script("Question two. What was the name of your first pet?", [
  option(:one, "for Biscuit", accuse("That is right. You have done your homework.")),
  option(:two, "for Biscuit, with a 1 on the end", accuse("Nobody calls a dog that.")),
  option(:three, "if that is none of our business", go(:cleared, "Correct.", learns: [:verified])),
  back(sign_out()),
])

pub const cleared = Script(
  "You are you. We are as surprised as anyone. You will remain you until you try to leave.",
  [
    option(
      :one,
      "to return to the main menu",
      go(:main, "For your safety, we have forgotten you.", forgets: [:verified]),
    ),
    option(:two, "to be you again, to be on the safe side", go(:password, forgets: [:verified])),
    option(:three, "to insure your identity", play_offer("This way. Keep your badge on.")),
    option(
      :four,
      "to hear your rights",
      go(:legal, "This will not take long. Keep your badge on."),
    ),
    back(sign_out("Who is this? How did you get this number?")),
  ],
)

pub const fraud = Script(
  """
    Welcome to the Fraud Helpline, the dedicated service for people committing fraud. Your crime is
    important to us.
    """,
  [
    option(:one, "to confess", go(:confession)),
    option(:two, "to protest your innocence", go(:whale, "You sound upset.", learns: [:upset])),
    option(:three, "to flee the country", go(:overseas, "Mind how you go.", learns: [:abroad])),
    back(go(:security, "Act natural.")),
  ],
)

pub const confession = Script("""
  Thank you. You are number 212 in the queue to be arrested. Please wait by your front door
  between 8 a.m. and March.
  """)

pub const raj = Script("""
  "Card desk, Raj. You got out of Security with your name still on? Nice. I've had to be Colin
  since Tuesday. Here's a tip: never go back if you can go sideways. Half of these menus have a
  door into somebody else's, and nobody checks your pockets on the way through."
  """)
