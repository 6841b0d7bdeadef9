import ./spelling { buttons_of }
import ./switchboard { dial }
import ./testing/tour { solution }

test "each errand's solution reaches its clerk in par" {
  errand = each(Errand.all)
  route = buttons_of(solution(errand))
  expect dial(route).place == errand.clerk and route.size == Pars.work_out().of_errand(errand)
}

test "each clerk has one errand, and each errand has a clerk" {
  place = each(Place.all)
  expect Errand.all.count(errand => errand.clerk == place)
    == if place.kind is :clerk { 1 } else { 0 }
}
