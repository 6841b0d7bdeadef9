// What the caller's neighbour has to say about each errand, from a nudge to nearly the answer.
// None of it goes in the notebook, which is only for what the bank says.
import ./errands { Errand }

pub table about(errand: Errand) -> List<Text> {
  :pen       => [
    "Try the branch. If they fob you off, don't hang up. Try it again on the same call.",
    "They won't put you through until you've heard the offer. You could always volunteer.",
  ]
  :card      => [
    "Listen to Security's tips before you answer its questions.",
    "Security forgets you if you go back, or if you ask for the main menu. Leave another way.",
    "Insure your identity, and ask to be pestered later.",
  ]
  :address   => [
    "The office is only ever shut in this country.",
    "Once you're abroad, the main menu won't let you into everyday banking. Something else will.",
    "Ask about travel insurance. Or have a word with Hugh.",
  ]
  :name      => [
    "Names are on the old computer, which only likes old telephones. Ask for help with yours.",
    "Read the directory and the notices on one call, and dial on another. Going back wipes it.",
    "Dial the extension backwards. For par, stay on hold until the choir comes in.",
  ]
  :fee       => [
    "Try closing your account. You'll need Legal to stop them playing the offer.",
    "Retention wants a huff on file, and it won't believe you if you've heard the offer.",
    "Opt out, tell them how they're doing, and let the whale make it worse.",
  ]
  :alive     => [
    "You can't appeal a death until you've reported it, and there are things to do first.",
    "The terms undo Security, and the dead can't pass Security. So there's only one order.",
    "Accept the terms, prove that you're you, ask to hear your rights, and then die.",
  ]
  :florins   => [
    "They only change money back for someone who's been abroad and come home.",
    "Customs wants you to have goods. Sales gives some to every business.",
    "Be a business, go global, and then go back. You'll be in International.",
  ]
  :complaint => [
    "Listen to the terms, right to the end. And Hugh keeps count for you.",
    "Each department remembers one thing that makes you its problem. You need all six at once.",
    "Be upset, a business, a suspect, abroad, dead and on a rotary phone. Then press 0.",
  ]
}
