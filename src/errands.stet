// The errands, each of which only one clerk can do.
import json { Json }
import ./keypad { Button }
import ./places { Place }
import ./routes { is_reached_in }
import ./script { paragraph }
import ./switchboard { destination }

pub table Errand | clerk: Place | title: Str {
  pen            | :doreen      | "Return a pen"
  card           | :raj         | "Unblock your card"
  address        | :ingrid      | "Change your address"
  name           | :stan        | "Correct your name"
  fee            | :gavin       | "Get a fee refunded"
  alive          | :morwenna    | "Stop being dead"
  florins        | :ottoline    | "Get your pounds back"
  complaint      | :beryl       | "Complain about the menus"
}

pub Errand is Json

// The par of each errand.
pub type Pars { fewest: Map<Place, Size> }
  claim every errand: Errand { @fewest.has(errand.clerk) }
  claim every place, count in @fewest { is_reached_in(place, count) }
  claim every buttons: [Button] {
    @fewest.get(destination(buttons).place) is some(count) and count <= buttons.size
  }

// The build runs the search, so a bank in which an errand has no route can't be built.
pub const pars = Pars.work_out()

pub proof fn has_a_route(errand: Errand) {
  claim any buttons: [Button] { destination(buttons).place == errand.clerk }

  prove is_reached_in(errand.clerk, pars.of_errand(errand))
}

fn Pars.work_out() -> Pars {
  fewest = routes.fewest_buttons()
  if not Errand.all.all(errand => fewest.has(errand.clerk)) { panic("an errand has no route") }
  Pars { fewest }
}

pub fn Pars.of_errand(self, errand: Errand) -> Size {
  // Par can be made, and can't be beaten.
  claim never panics
  claim is_reached_in(errand.clerk, result)
  claim every buttons: [Button] {
    if destination(buttons).place == errand.clerk { result <= buttons.size }
  }

  @fewest[errand.clerk]
}

// Why the caller is ringing.
pub fn Errand.story(self) -> Text { paragraph(story(self)) }

table story(errand: Errand) -> Str {
  :pen       => "You left your local branch with its pen, and its chain, and some of the counter."
  :card      => """
    Your card was blocked for unusual activity. You had bought a vegetable.
    """
  :address   => """
    You have moved next door. The bank still writes to your old house, whose new owner has started
    replying.
    """
  :name      => """
    Since 1987, your statements have been addressed to a Mr Do Not Use. It has begun to affect your
    confidence.
    """
  :fee       => """
    You have been charged £3 for not incurring any charges. It isn't the money. It is, a bit, the
    money.
    """
  :alive     => """
    The bank has written to say how sorry it is that you have died, and to charge you for the
    letter. You would like a second opinion.
    """
  :florins   => """
    Your savings have been converted into Ruritanian florins. Ruritania is fictional, which has
    been bad for the rate.
    """
  :complaint => """
    Somebody is responsible for all this. You are going to press 0, and you are going to mean it.
    """
}

// What happens once the right clerk has answered.
pub fn Errand.ending(self) -> Text { paragraph(ending(self)) }

table ending(errand: Errand) -> Str {
  :pen       => "You mention the pen. \"Oh, keep it, love. It's never worked.\" It takes four seconds."
  :card      => """
    "A leek, was it? Yes, that would do it." Raj presses one key. Somewhere, a till beeps.
    """
  :address   => """
    Ingrid changes a 14 to a 16. "There. We'll send confirmation to your old address."
    """
  :name      => """
    You spell it twice. There is a smell of correcting fluid, even over the phone. "Lovely. That'll
    go out in the next post, Mr Use."
    """
  :fee       => """
    Gavin refunds the £3 before you finish the sentence. There is a £2.50 refund fee. You have
    never felt so alive.
    """
  :alive     => """
    Morwenna asks you to breathe on the receiver, and ticks a box. "Welcome back. I'm afraid you
    count as a new customer, so the rates are much better."
    """
  :florins   => """
    Ottoline changes it all back, less commission, and lets you keep a coin with a goat on it. It
    is now your best-performing asset.
    """
  :complaint => """
    You have the whole complaint written out. You ask how her day has been instead. There is a long
    pause. "Do you know," says Beryl, "that isn't one of the options." You talk for an hour.
    """
}
