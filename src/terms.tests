import ./samples { bond, on }

fn dates(terms: Terms) -> Text { terms.coupon_dates().map(date => "{date}").join(" ") }

test "coupons are counted back from maturity, at each frequency" {
  terms = bond("2027-03-15", "2028-03-15")
  expect dates(Terms { ..terms, frequency: :annual }) == "2028-03-15"
  expect dates(terms) == "2027-09-15 2028-03-15"
  expect dates(Terms { ..terms, frequency: :quarterly })
    == "2027-06-15 2027-09-15 2027-12-15 2028-03-15"
}

test "the first period is short unless first_coupon makes it long" {
  terms = bond("2027-03-14", "2028-03-15")
  expect dates(terms) == "2027-03-15 2027-09-15 2028-03-15"
  expect dates(Terms { ..terms, first_coupon: on("2027-09-15") }) == "2027-09-15 2028-03-15"
  expect dates(Terms { ..terms, first_coupon: on("2028-03-15") }) == "2028-03-15"
}

test "last_coupon makes the last period short or long" {
  terms = bond("2027-01-15", "2028-03-01")
  expect dates(Terms { ..terms, last_coupon: on("2028-01-15") })
    == "2027-07-15 2028-01-15 2028-03-01"
  expect dates(Terms { ..terms, last_coupon: on("2027-07-15") }) == "2027-07-15 2028-03-01"
}

test "a bond that matures at a month's end pays at month ends, unless its terms say otherwise" {
  terms = bond("2027-09-01", "2029-02-28")
  expect dates(terms) == "2028-02-29 2028-08-31 2029-02-28"
  expect dates(Terms { ..terms, coupon_day: 28 }) == "2028-02-28 2028-08-28 2029-02-28"
  expect dates(Terms { ..terms, first_coupon: on("2028-08-30") }) == "2028-08-30 2029-02-28"
}

test "a date that February cut short takes its coupon day from the other date" {
  terms = Terms { ..bond("2026-10-01", "2028-08-30"), first_coupon: on("2027-02-28") }
  expect dates(terms) == "2027-02-28 2027-08-30 2028-02-29 2028-08-30"
  expect dates(Terms { ..terms, maturity: on("2028-02-28") }) == "2027-02-28 2027-08-28 2028-02-28"
  expect dates(Terms { ..terms, maturity: on("2028-02-29") }) == "2027-02-28 2027-08-31 2028-02-29"
  expect dates(Terms { ..terms, last_coupon: on("2027-08-29") })
    == "2027-02-28 2027-08-29 2028-08-30"
}

test "first_coupon may be last_coupon, but can't come after it" {
  terms = Terms { ..bond("2027-03-15", "2029-03-15"), last_coupon: on("2028-03-15") }
  expect dates(Terms { ..terms, first_coupon: on("2028-03-15") }) == "2028-03-15 2029-03-15"
  expect Terms {
    ..terms,
    first_coupon: on(each("2028-03-16", "2028-09-15", "2029-03-15")),
  }.coupon_dates() fails :first_coupon_out_of_order
}

test "the date that's off the cycle is the one that's reported" {
  terms = Terms { ..bond("2027-03-15", "2029-03-15"), first_coupon: on("2027-09-20") }
  expect Terms { ..terms, coupon_day: 15 }.date_problem() == :off_cycle(on("2027-09-20"))
  expect Terms { ..terms, coupon_day: 20 }.date_problem() == :off_cycle(on("2029-03-15"))
}

test "a first coupon that's off the cycle is reported, whether its day is early or late" {
  first = on(each("2027-09-14", "2027-09-20", "2027-10-20"))
  terms = Terms { ..bond("2027-03-15", "2029-03-15"), first_coupon: first }
  expect terms.date_problem() == :off_cycle(first)
  expect Terms { ..terms, last_coupon: on("2028-09-15") }.date_problem() == :off_cycle(first)
}

test "dates that contradict each other are refused" {
  terms = bond("2027-03-15", "2029-03-15")
  expect bond("2027-03-15", each("2027-03-15", "2026-03-15"))
    .coupon_dates() fails :maturity_not_after_issue
  expect Terms {
    ..terms,
    first_coupon: on(each("2027-03-15", "2029-09-15")),
  }.coupon_dates() fails :first_coupon_out_of_order

  expect Terms {
    ..terms,
    last_coupon: on(each("2027-03-15", "2029-03-15")),
  }.coupon_dates() fails :last_coupon_out_of_order

  expect Terms {
    ..terms,
    first_coupon: on(each("2027-09-14", "2027-10-15")),
  }.coupon_dates() fails :off_cycle(_)

  expect Terms { ..terms, coupon_day: 20 }.coupon_dates() fails :off_cycle(_)
}
