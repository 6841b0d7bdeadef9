// Legacy Systems has room for one thought at a time. Going back there wipes everything, and not
// just what it noted itself.
import ../memory { Fact }
import ../places { Place }
import ../script { Option, Script, aside, back, go, option, unlisted }

fn reset(to: Place) -> Option {
  back(go(to, "MEMORY CLEARED. ALL OF IT.", forgets: Fact.all))
}

pub const lobby = Script(
  "WELCOME TO TELEBANK 2000. THE FUTURE IS TODAY. TODAY IS 4 MARCH 1987.",
  [
    option(:one, "FOR THE DIRECTORY", go(:directory)),
    option(:two, "FOR STAFF NOTICES", go(:notices)),
    option(:three, "TO DIAL AN EXTENSION", go(:extension))
      .but_without(:rotary, go(:legacy, "BEEP NOT UNDERSTOOD. ROTARY TELEPHONES ONLY.")),
    reset(:main),
  ],
  [aside(:rotary, "NICE TELEPHONE.")],
)

pub const directory = Script(
  "TYPING POOL (NAMES, SPELLING OF): EXTENSION 58. FAX MACHINE: EXTENSION 85. END OF STAFF.",
  [reset(:legacy)],
)

pub const notices = Script(
  """
    ONE. SMOKING IS NOW OPTIONAL. TWO. THE NEW EXCHANGE HAS BEEN INSTALLED FACING THE WALL. PLEASE
    DIAL EACH EXTENSION ACCORDINGLY. THREE. THE INTERNET WILL NOT BE NECESSARY.
    """,
  [reset(:legacy)],
)

pub const extension = Script("DIAL THE TWO-DIGIT EXTENSION NOW. DO NOT USE A PENCIL.", [
  unlisted(:five, go(:extension_five)),
  unlisted(:eight, go(:extension_eight)),
  reset(:legacy),
])

pub const extension_five = Script("TICK TICK TICK TICK TICK. AND THE OTHER DIGIT.", [
  unlisted(:eight, go(:fax)),
  reset(:legacy),
])

pub const extension_eight = Script(
  "TICK TICK TICK TICK TICK TICK TICK TICK. AND THE OTHER DIGIT.",
  [
    unlisted(:five, go(:stan, "(A bell rings, a long way down. Something is moved off a chair.)")),
    reset(:legacy),
  ],
)

pub const fax =
  Script("EEEEEEEE. KSSHHHHHH. BA-DONG BA-DONG. YOU HAVE BEEN RECEIVED, BACK TO FRONT.")

pub const stan = Script("""
  "Typing pool. Stan. Is it still the eighties? Don't tell me. Whatever they've got on you
  upstairs, come down here and press star, and it's gone. Only thing in the building that shifts
  that sales offer. I do it most mornings. Who did you say I was?"
  """)
