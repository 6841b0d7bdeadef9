import ./switchboard { dial }

// Spoilers. They're written out so that a change that opens a shortcut is noticed.
table solution(errand: Errand) -> Str {
  :pen       => "21332"
  :card      => "31233312"
  :address   => "4122321"
  :name      => "1439385"
  :fee       => "522*63232"
  :alive     => "5111*31234321"
  :florins   => "2313*123221"
  :complaint => "2313*123122*4303220"
}

test "each errand's solution reaches its clerk in par" {
  errand = each(Errand.all)
  route = keypad.parse(solution(errand)) else panic("not buttons")
  expect dial(route).place == errand.clerk and route.size == Pars.work_out().of_errand(errand)
}

test "each clerk has one errand, and each errand has a clerk" {
  place = each(Place.all)
  expect Errand.all.count(errand => errand.clerk == place)
    == if place.kind is :clerk { 1 } else { 0 }
}
