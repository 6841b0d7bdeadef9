import ./switchboard { dial }

test "every place can be reached" { expect fewest_buttons().size == Place.all.size }

test "each route leads where it says" {
  for line, route in shortest_routes() { expect dial(route) == line }
}

// Tries every sequence of up to this many more buttons, with none of the search's bookkeeping.
fn try_everything(line: Line, pressed: Size, limit: Size, edit fewest: Map<Place, Size>) {
  fewest[line.place] = min(fewest.get(line.place) else pressed, pressed)
  if pressed == limit { return }
  for button in Button.all {
    try_everything(line.after(button), pressed + 1, limit, edit fewest)
  }
}

test "the search agrees with trying every short sequence" {
  var expected = Map<Place, Size>(), found = fewest_buttons()
  try_everything(Line.answered(), 0, 5, edit expected)
  found.retain((_, count) => count <= 5)
  expect found == expected
}
