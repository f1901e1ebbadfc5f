// Worked examples of the time to a payment under 30/360.

import bondyield { Terms, accrued, is_weekday, price_at_yield, price_to_worst }
import /src/samples { bond, call_on, is_near, on, unrolled }
import ./requests { bought, worst_of, yield_of }

// The prices to the first two endings, at a yield of 5%.
fn call_prices(terms: Terms, settlement: Str) -> List<Text> {
  priced = price_to_worst(terms, on(settlement), 0.05, is_weekday)
  priced.endings[..2].map(each => each.clean_price.to_fixed(6))
}

fn callable_in_march(coupon_rate: F64, issue: Str) -> Terms {
  Terms {
    ..bond(issue, "2031-08-31", coupon_rate, :thirty_360),
    calls: [call_on("2027-03-01", 100.0), call_on("2027-03-02", 100.0)],
  }
}

test "a zero-coupon bond's calls are a day apart, even after an odd period that ends in February" {
  terms = callable_in_march(0.0, each("2026-10-15", "2026-08-31"))
  expect call_prices(terms, "2027-01-29") == ["99.561982", "99.548325"]
  expect worst_of(bought(terms, "2027-01-29", 101.0)) == "2027-03-01 -0.108866"
}

test "a coupon bond counts the time to its calls through its own odd period" {
  terms = callable_in_march(0.05, "2026-10-15")
  expect call_prices(terms, "2027-01-29") == ["99.998325", "99.998492"]
  expect worst_of(bought(terms, "2027-01-29", 101.0)) == "2027-03-01 -0.067364"
}

test "a payment that's rolled into the next period is counted from that period's start" {
  terms = Terms {
    ..bond("2026-08-29", "2031-08-29", 0.0, :thirty_360),
    frequency: :quarterly,
    calls: [call_on("2027-05-31", 100.0), call_on("2027-06-01", 100.0)],
  }

  owed = accrued(terms, on("2027-04-15"), is_weekday)
  expect owed.days == 47 and owed.days_in_period == 90
  expect call_prices(terms, "2027-04-15") == ["99.380799", "99.380799"]
  expect worst_of(bought(terms, "2027-04-15", 101.0)) == "2027-06-01 -0.078816"
}

test "a payment that's rolled past an odd last period is counted from maturity" {
  terms = Terms {
    ..bond("2026-07-15", "2027-07-31", 0.06, :thirty_360),
    last_coupon: on("2027-01-15"),
  }

  day = on("2027-03-15")
  owed = accrued(terms, day, is_weekday)
  expect owed.days == 60 and owed.days_in_period == 196
  expect owed.period.payment_date == on("2027-08-02")

  price = price_at_yield(terms, day, 0.05, is_weekday)
  expect is_near(price, (100.0 + 6.0 * 196.0 / 360.0) / 1.025.pow(138.0 / 180.0) - 1.0)
  expect price.to_fixed(6) == "100.330113"
  expect yield_of(terms, "2027-03-15", 100.0).to_fixed(6) == "0.058744"
}

test "a zero-coupon bond's yield doesn't move with its issue date, though its accrued days do" {
  in_august = bond(each("2026-08-31", "2026-10-15"), "2027-08-31", 0.0, :thirty_360)
  expect yield_of(in_august, "2027-01-08", 97.0).to_fixed(6) == "0.047827"

  in_june = bond(each("2026-06-30", "2026-10-15"), "2027-06-30", 0.0, :thirty_360)
  expect yield_of(in_june, "2026-11-10", 97.0).to_fixed(6) == "0.048248"

  owed = accrued(bond("2026-10-15", "2027-08-31", 0.0, :thirty_360), on("2027-01-08"), is_weekday)
  expect owed.days == 83 and owed.days_in_period == 133
}

test "a coupon that's rolled from February 28 to March 1 is one day further away" {
  terms = bond("2026-10-15", "2028-08-31", 0.06, :thirty_360)
  expect yield_of(terms, "2027-01-08", 100.0).to_fixed(6) == "0.059981"

  payments = [(6.0 * 133.0 / 360.0, 51.0), (3.0, 230.0), (3.0, 410.0), (103.0, 590.0)]
  expect is_near(
    price_at_yield(terms, on("2027-01-08"), 0.05, is_weekday),
    payments.sum(((amount, days)) => amount / 1.025.pow(days / 180.0)) - 6.0 * 83.0 / 360.0,
  )
}

test "a zero-coupon bond's regular periods may reach outside the years 0 to 9999" {
  (issue, maturity, days) =
    each(("0000-01-10", "0000-08-31", 230.0), ("9999-10-10", "9999-12-31", 80.0))
  terms = Terms { ..bond(issue, maturity, 0.0, :thirty_360), frequency: :annual, roll: :unadjusted }
  expect is_near(
    price_at_yield(terms, terms.issue, 0.05, is_weekday),
    100.0 / 1.05.pow(days / 360.0),
  )
}

test "a coupon that isn't rolled is its period's days away, less those before settlement" {
  odd_first = unrolled(bond("2026-10-15", "2028-08-31", 0.06, :thirty_360))
  expect yield_of(odd_first, "2027-01-08", 100.0).to_fixed(6) == "0.059984"

  terms = bond("2027-01-15", "2027-07-15", 0.06, :thirty_360)
  expect yield_of(terms, "2027-03-31", 100.0).to_fixed(6) == "0.059619"
  expect is_near(
    price_at_yield(terms, on("2027-03-31"), 0.05, is_weekday),
    103.0 / 1.025.pow(104.0 / 180.0) - 6.0 * 76.0 / 360.0,
  )
}
