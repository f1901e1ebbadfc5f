import ./samples { on }

test "a refusal puts each of its values in the right place" {
  expect "{Problem.no_yield(Reach { lowest: -1.0, highest: 122.5, nearest: 121.0 })}"
    == "no yield gives that price: prices run from -1 to 122.5, and the nearest is 121"
  expect "{Problem.payments_collide(on("2027-05-15"), on("2027-05-17"))}"
    == "after rolling, the coupon of 2027-05-17 wouldn't be paid later than that of 2027-05-15"
}

test "an ending's refusal gives its date and its reason" {
  expect "{Problem.unsolved_ending(on("2027-01-08"), :any_yield_fits)}"
    == "the bond could be repaid on 2027-01-08, and to that date {Problem.any_yield_fits}"
}
