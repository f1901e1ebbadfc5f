// Worked examples of callable bonds.

import bondyield { Problem, Terms, is_weekday, price_at_yield, price_to_worst }
import /src/samples { bond, call_from, call_on, is_near, on, par_callable, step_callable }

test "the price to worst is to the first call at a low yield, and to maturity at a high one" {
  (yield, price, date) =
    each((0.035, "109.696818", "2034-06-01"), (0.06, "89.282698", "2044-06-01"))
  priced = price_to_worst(par_callable(), on("2027-01-08"), yield, is_weekday)
  expect priced.endings.size == 21
  expect priced.clean_price.to_fixed(6) == price and priced.worst.date == on(date)
}

test "of endings that tie in price, the latest is the worst" {
  terms = Terms { ..par_callable(), roll: :unadjusted }
  priced = price_to_worst(terms, on("2027-06-01"), 0.05, is_weekday)
  expect priced.clean_price.to_fixed(6) == "100.000000" and priced.worst.date == terms.maturity
}

// At a yield of zero, this bond is worth 100 if it's called, and its redemption if it isn't.
fn zero_coupon(redemption: F64) -> Terms {
  Terms { ..par_callable(), coupon_rate: 0.0, redemption, calls: [call_on("2034-06-01", 100.0)] }
}

test "prices tie within the tolerance, which is 1e-9 unless it's given, and the lowest is returned" {
  day = on("2027-01-08")
  tied = price_to_worst(zero_coupon(100.0 + 0.999e-9), day, 0.0, is_weekday)
  expect tied.worst.date == on("2044-06-01") and tied.clean_price == 100.0
  expect price_to_worst(zero_coupon(100.0 + 1.001e-9), day, 0.0, is_weekday).worst.price == 100.0
  expect price_to_worst(zero_coupon(101.0), day, 0.0, is_weekday, tolerance: 1.0).worst.price
    == 101.0
}

// Counted from February 28 under 30/360, the call's payment would come before settlement.
test "a call that's paid with a coupon is discounted for the same time" {
  terms = Terms {
    ..bond("2025-10-15", "2027-08-31"),
    day_count: :thirty_360,
    roll: :preceding,
    calls: [call_on("2026-03-01", 100.0)],
    notice_days: 0,
  }

  called = price_to_worst(terms, on("2026-02-26"), 0.06, is_weekday).endings[0]
  expect called.ending.payment_date == on("2026-02-27")
  expect is_near(
    called.clean_price,
    (100.0 + 5.0 * 134.0 / 360.0) / 1.03.pow(1.0 / 180.0) - 5.0 * 131.0 / 360.0,
  )
}

test "a call that's rolled back to settlement isn't discounted" {
  terms = Terms { ..step_callable(), roll: :preceding, notice_days: 0 }
  called = price_to_worst(terms, on("2027-07-09"), each(0.0, 0.5), is_weekday).endings[0]
  expect called.ending.payment_date == on("2027-07-09")
  expect is_near(called.clean_price, 104.0 + 8.0 / 360.0)
}

test "the price to worst only overflows if every ending's does" {
  terms = Terms { ..par_callable(), calls: [call_from("2026-06-01", 100.0)] }
  priced = price_to_worst(terms, on("2027-01-08"), -1.999999999, is_weekday)
  expect priced.worst.date == on("2027-02-07")
  expect priced.endings.last()?.clean_price == F64.infinity()
  expect price_to_worst(
    Terms { ..terms, calls: [] },
    on("2027-01-08"),
    -1.999999999,
    is_weekday,
  ) fails :overflow
}

test "the price to worst refuses a yield or a tolerance that it can't use" {
  bad = each(-2.0, F64.infinity(), 0.0 / 0.0)
  day = on("2027-01-08")
  expect price_to_worst(par_callable(), day, bad, is_weekday) fails :invalid_yield
  expect price_to_worst(
    par_callable(),
    day,
    0.05,
    is_weekday,
    tolerance: bad,
  ) fails :invalid_tolerance
}

test "a fault in the other terms or the settlement date is refused as it is to maturity" {
  good = par_callable()
  (terms, day, problem) = each(
    (Terms { ..good, redemption: 0.0 }, on("2027-01-08"), Problem.invalid_redemption),
    (Terms { ..good, coupon_rate: -0.01 }, on("2027-01-08"), Problem.invalid_coupon_rate),
    (Terms { ..good, maturity: good.issue }, on("2027-01-08"), Problem.maturity_not_after_issue),
    (good, good.maturity, Problem.not_outstanding(good.maturity)),
  )
  expect price_at_yield(terms, day, 0.05, is_weekday) fails problem
  expect price_to_worst(terms, day, 0.05, is_weekday) fails problem
}
