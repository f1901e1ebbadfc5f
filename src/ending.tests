import /bondyield { is_weekday }
import ./samples { call_from, call_on, is_near, on, step_callable }
import ./schedule { periods_of }

fn endings(terms: Terms, settlement: Str) -> List<Ending> {
  endings_of(terms, periods_of(terms, is_weekday), on(settlement), is_weekday)
}

// Each ending's date and price.
fn listed(terms: Terms, settlement: Str) -> List<Text> {
  endings(terms, settlement).map(ending => "{ending.date} {ending.price}")
}

test "with no calls, the only ending is maturity, at the redemption" {
  expect endings(Terms { ..step_callable(), calls: [], redemption: 105.0 }, "2027-01-08") == [
    Ending { date: on("2031-03-15"), price: 105.0, interest: 0.0, payment_date: on("2031-03-17") },
  ]
}

test "a continuous call gives its first day and each later coupon date, until the next call" {
  terms = Terms {
    ..step_callable(),
    calls: [
      call_from("2027-05-01", 104.0),
      call_on("2028-09-15", 102.0),
      call_from("2030-03-15", 101.0),
    ],
  }

  expect listed(terms, "2027-01-08") == [
    "2027-05-01 104", "2027-09-15 104", "2028-03-15 104", "2028-09-15 102", "2030-03-15 101",
    "2030-09-15 101", "2031-03-15 100",
  ]
}

test "a call that's already open first takes effect when the notice runs out" {
  first = endings(step_callable(), "2027-06-10")[0]
  expect first.date == on("2027-07-10") and first.payment_date == on("2027-07-12")
  expect first.price == 104.0 and is_near(first.interest, 8.0 * 115.0 / 360.0)
}

test "a continuous call is open until the day before the next call, or before maturity" {
  expect listed(step_callable(), "2028-02-13")[..2] == ["2028-03-14 104", "2028-03-15 102"]
  expect listed(step_callable(), "2028-02-14")[..2] == ["2028-03-15 102", "2028-09-15 102"]
  expect listed(step_callable(), "2028-02-15")[..2] == ["2028-03-16 102", "2028-09-15 102"]
  expect listed(step_callable(), "2031-02-12") == ["2031-03-14 100", "2031-03-15 100"]
  expect listed(step_callable(), "2031-02-13") == ["2031-03-15 100"]
}

test "notice that runs out on a coupon date gives one ending there, with no interest" {
  expect listed(step_callable(), "2027-08-16")[..2] == ["2027-09-15 104", "2028-03-15 102"]
  expect endings(step_callable(), "2027-08-16")[0].interest == 0.0
}

test "with no notice, a call still has to come after settlement" {
  terms = Terms {
    ..step_callable(),
    calls: [call_on("2028-03-15", 102.0)],
    notice_days: each(0, 1),
  }

  expect listed(terms, "2028-03-14") == ["2028-03-15 102", "2031-03-15 100"]
  expect listed(terms, "2028-03-15") == ["2031-03-15 100"]
}

test "notice that outlasts the bond, or every date, leaves only maturity" {
  terms = Terms { ..step_callable(), notice_days: each(2_000, 4_000_000, Int.max_value()) }
  expect listed(terms, "2027-01-08") == ["2031-03-15 100"]
}

test "a call that has no business day to roll to is refused" {
  terms = Terms { ..step_callable(), calls: [call_on("2024-06-03", 100.0)], roll: :preceding }
  periods = periods_of(terms, date => date > on("2024-07-01"))
  expect endings_of(
    terms,
    periods,
    terms.issue,
    date => date > on("2024-07-01"),
  ) fails Problem.no_business_day(on("2024-06-03"))
}

test "a negative notice period is refused, even with no calls" {
  terms = Terms { ..step_callable(), calls: [], notice_days: each(-1, Int.min_value()) }
  expect endings(terms, "2027-01-08") fails :invalid_notice
}

test "the first call at fault is named, even if it's in the past" {
  good = call_on("2026-03-15", 101.0)
  early = call_on("2025-03-15", 101.0)
  unpriced = call_on("2026-09-15", each(0.0, -1.0, F64.infinity(), 0.0 / 0.0))
  expect endings(
    Terms { ..step_callable(), calls: [good, early, unpriced] },
    "2027-01-08",
  ) fails Problem.call_out_of_order(early.date)
  expect endings(
    Terms { ..step_callable(), calls: [good, unpriced, early] },
    "2027-01-08",
  ) fails Problem.invalid_call_price(unpriced.date)
}
