// The errands, each of which only one clerk can do.
import ./places { Place }
import ./routes

pub table Errand | clerk: Place | title: Str {
  pen            | :doreen      | "Return a pen"
}

// The build works this out, and fails if an errand has no route.
const fewest: Map<Place, Size> = routes.fewest_buttons()
const pars: List<Size> = Errand.all.map(errand => fewest[errand.clerk])

// The fewest buttons that reach this errand's clerk from the start of a call.
pub fn Errand.par(self) -> Size { pars[Int(self)] }

// Why the caller is ringing.
pub table Errand.story(self) -> Str {
  :pen => "You left your local branch with its pen, and its chain, and some of the counter."
}

// What happens once the right clerk has answered.
pub table Errand.ending(self) -> Str {
  :pen => "You mention the pen. \"Oh, keep it, love. It's never worked.\" It takes four seconds."
}
