// Worked examples of callable bonds.

import bondyield {
  Call, Problem, Terms, YieldToWorst, analyze, is_weekday, price_at_yield, price_to_worst,
  yield_to_worst,
}
import time { Date }
import /src/samples { bond, call_from, call_on, is_near, on, par_callable, step_callable, unrolled }
import ./requests { bought, worst_of }

fn yields(found: YieldToWorst) -> List<Text> {
  found.endings.map(each => each.outcome.yield()?.to_fixed(6) else "none")
}

// The duration and the convexity.
fn risk_of(found: YieldToWorst) -> Text {
  "{found.modified_duration.to_fixed(4)} {found.convexity.to_fixed(4)}"
}

test "a bond above par that can be called at par is worst at its first call" {
  found = bought(par_callable(), "2027-01-08", 108.0)
  expect found.accrued.interest.to_fixed(6) == "0.513889" and found.endings.size == 21
  expect worst_of(found) == "2034-06-01 0.037507" and risk_of(found) == "6.1799 45.2960"
  expect found.endings[1].ending.date == on("2034-12-01")
  expect yields(found)[1] == "0.038163" and yields(found)[20] == "0.043396"
}

test "with call prices that step down, the worst can be in the middle, or maturity" {
  found = bought(step_callable(), "2027-01-08", 103.0)
  expect found.endings.map(each => "{each.ending.date} {each.ending.price}") == [
    "2027-03-15 104", "2027-09-15 104", "2028-03-15 102", "2028-09-15 102", "2029-03-15 100",
    "2029-09-15 100", "2030-03-15 100", "2030-09-15 100", "2031-03-15 100",
  ]
  expect yields(found)[..5] == ["0.129281", "0.091390", "0.069537", "0.072049", "0.064983"]
  expect worst_of(found) == "2029-03-15 0.064983" and risk_of(found) == "1.9415 4.9369"
  expect worst_of(bought(step_callable(), "2027-01-08", 95.0)) == "2031-03-15 0.094563"
}

test "a bond that's callable now can be worst on the day that the notice runs out" {
  found = bought(step_callable(), "2027-06-10", 105.0)
  expect found.endings.size == 9 and found.worst == found.endings[0].ending
  expect found.worst.price == 104.0 and found.worst.interest.to_fixed(6) == "2.555556"
  expect found.worst.payment_date == on("2027-07-12")
  expect worst_of(found) == "2027-07-10 -0.034831" and risk_of(found) == "0.0905 0.0542"

  second = found.endings[1].ending
  expect second.date == on("2027-09-15") and second.price == 104.0
  expect yields(found)[1] == "0.039575"
}

fn dates_of(found: YieldToWorst) -> List<Text> { found.endings.map(each => "{each.ending.date}") }

fn rising_zero() -> Terms {
  Terms {
    ..bond("2024-03-15", "2034-03-15", 0.0, :thirty_360),
    calls: [
      call_from("2027-03-15", 70.0),
      call_from("2028-03-15", 75.0),
      call_from("2029-03-15", 100.0),
    ],
  }
}

test "with call prices that step up, the worst can be the last day before a step" {
  found = bought(rising_zero(), "2027-01-08", 66.0)
  expect found.endings.size == 17 and not dates_of(found).has("2034-03-14")
  expect found.endings[..7].map(each => "{each.ending.date} {each.ending.price}") == [
    "2027-03-15 70", "2027-09-15 70", "2028-03-14 70", "2028-03-15 75", "2028-09-15 75",
    "2029-03-14 75", "2029-03-15 100",
  ]
  expect yields(found)[2] == "0.050348" and yields(found)[5] == "0.059415"
  expect worst_of(found) == "2028-03-14 0.050348"
    and found.modified_duration.to_fixed(4) == "1.1543"

  priced = price_to_worst(rising_zero(), on("2027-01-08"), 0.05, is_weekday)
  expect priced.clean_price.to_fixed(6) == "66.026492" and priced.worst.date == on("2028-03-14")
}

test "calls for one date give no other endings, though their price rises" {
  calls: List<Call> = [
    call_on("2027-03-15", 70.0),
    call_on("2028-03-15", 75.0),
    call_on("2029-03-15", 100.0),
  ]
  found = bought(Terms { ..rising_zero(), calls }, "2027-01-08", 66.0)
  expect dates_of(found) == ["2027-03-15", "2028-03-15", "2029-03-15", "2034-03-15"]
  expect worst_of(found) == "2034-03-15 0.058666"
}

test "a call's last day needs notice too, and is listed once if it's also the first" {
  expect dates_of(bought(rising_zero(), "2028-02-13", 66.0))[..2] == ["2028-03-14", "2028-03-15"]
  expect dates_of(bought(rising_zero(), "2028-02-14", 66.0))[0] == "2028-03-15"
}

fn redeemed_above_par() -> Terms {
  Terms {
    ..bond("2026-06-15", "2029-06-15", 0.04),
    redemption: 105.0,
    calls: [call_from("2028-06-15", 100.0)],
  }
}

test "if the redemption is above the last call's price, the eve of maturity is an ending" {
  found = bought(redeemed_above_par(), "2027-01-08", 98.0)
  expect dates_of(found) == ["2028-06-15", "2028-12-15", "2029-06-14", "2029-06-15"]
  expect worst_of(found) == "2029-06-14 0.048812" and found.worst.interest.to_fixed(6) == "1.989011"
}

test "a call's last day is listed once if it's also a coupon date" {
  terms = Terms {
    ..redeemed_above_par(),
    calls: [call_from("2028-06-15", 100.0), call_on("2028-12-16", 105.0)],
  }

  found = bought(terms, "2027-01-08", 98.0)
  expect dates_of(found) == ["2028-06-15", "2028-12-15", "2028-12-16", "2029-06-15"]
  expect worst_of(found) == "2028-12-15 0.050974"
}

fn is_open_but_for_may_31(date: Date) -> Bool { is_weekday(date) and date != on("2027-05-31") }

test "a bond with two odd periods, a holiday and accrual through settlement is valued to worst" {
  terms = Terms {
    ..bond("2026-10-01", "2028-06-30", 0.07, :actual_365),
    frequency: :quarterly,
    first_coupon: on("2027-02-28"),
    last_coupon: on("2028-02-29"),
    redemption: 101.0,
    roll: :modified_following,
    calls: [call_from("2028-01-10", 100.0)],
    accrues_through_settlement: true,
  }

  periods = bondyield.coupon_schedule(terms, is_open_but_for_may_31)
  expect periods[..2].map(period => "{period.coupon.to_fixed(6)} {period.payment_date}")
    == ["2.876712 2027-02-26", "1.764384 2027-05-28"]

  found = yield_to_worst(terms, on("2027-01-08"), 99.0, is_open_but_for_may_31)
  expect found.accrued.days == 100 and found.accrued.days_in_period == 150
  expect found.accrued.interest.to_fixed(6) == "1.917808"
  expect dates_of(found) == ["2028-01-10", "2028-02-29", "2028-06-29", "2028-06-30"]
  expect worst_of(found) == "2028-06-29 0.076955"
  expect found.modified_duration.to_fixed(4) == "1.3630"
}

test "near par, a call that's paid after a weekend becomes the worst" {
  (settlement, worst, duration) = each(
    ("2027-06-09", "2029-12-01 0.049930", "2.3062"),
    ("2027-06-10", "2027-07-10 0.048420", "0.0868"),
  )
  terms = Terms { ..par_callable(), calls: [call_from("2026-06-01", 100.0)] }
  found = bought(terms, settlement, 99.99)
  expect worst_of(found) == worst and found.modified_duration.to_fixed(4) == duration
}

test "a call for one date counts with exactly 30 days' notice, and not with 29" {
  terms = Terms {
    ..step_callable(),
    calls: step_callable().calls.map(call => Call { ..call, is_continuous: false }),
  }

  in_time = bought(terms, "2028-02-14", 103.0)
  expect in_time.endings.size == 3 and worst_of(in_time) == "2028-03-15 -0.033746"

  too_late = bought(terms, "2028-02-15", 103.0)
  expect too_late.endings.size == 2 and worst_of(too_late) == "2029-03-15 0.051114"
}

test "of endings that tie in yield, the latest is the worst" {
  found = bought(unrolled(par_callable()), "2027-06-01", 100.0)
  expect yields(found) == List<Text>.filled(21, "0.050000")
  expect worst_of(found) == "2044-06-01 0.050000" and risk_of(found) == "11.3619 167.9434"
}

test "a call can be paid on the same day as a coupon" {
  terms = Terms { ..bond("2026-05-15", "2036-05-15", 0.045), calls: [call_on("2027-05-16", 101.0)] }

  coupon = bondyield.coupon_schedule(terms, is_weekday)[1]
  expect coupon.payment_date == on("2027-05-17") and is_near(coupon.coupon, 2.25)

  found = bought(terms, "2027-01-08", 102.0)
  expect found.worst.payment_date == on("2027-05-17")
  expect (found.worst.price + found.worst.interest).to_fixed(6) == "101.012228"
  expect worst_of(found) == "2027-05-16 0.016175" and risk_of(found) == "0.3534 0.3002"
  expect yields(found) == ["0.016175", "0.042379"]
}

fn callable_tomorrow() -> Terms {
  Terms {
    ..bond("2025-01-04", "2032-01-04", 0.06, :actual_365),
    frequency: :annual,
    calls: [call_from("2026-01-04", 100.0)],
    notice_days: 0,
  }
}

fn range_of(problem: Problem) -> Text {
  :no_yield(reach) = problem else panic("{problem}")
  "{reach.lowest.to_fixed(2)} to {reach.highest.to_fixed(2)}"
}

// Returns the date and the reason of the ending that the request fails on.
fn unsolved_ending(terms: Terms, settlement: Str, price: F64) -> (Text, Problem) {
  found = bought(terms, settlement, price) catch :unsolved_ending(date, reason) {
    return ("{date}", reason)
  }

  panic("{price} has the yield {found.yield}")
}

test "an ending with no yield is listed with its reason, if it's no worse than the others" {
  found = bought(callable_tomorrow(), "2027-01-07", 10.0)
  expect found.endings.size == 6 and found.endings[0].ending.date == on("2027-01-08")
  expect found.endings[0].outcome is :unsolved(reason) and range_of(reason) == "14.26 to 110.61"
  expect worst_of(found) == "2032-01-04 0.925765"
}

test "an ending with no yield fails the request with its date and its reason, if it's the worst" {
  (date, reason) = unsolved_ending(callable_tomorrow(), "2027-01-07", 150.0)
  expect date == "2027-01-08" and range_of(reason) == "14.26 to 110.61"
}

test "a refused yield to worst names the earliest ending that's worse, and skips a harmless one" {
  calls: List<Call> = [
    call_on("2027-01-08", 1e9),
    call_on("2027-01-11", 1.0),
    call_on("2027-01-12", 1.0),
  ]
  expect unsolved_ending(Terms { ..callable_tomorrow(), calls }, "2027-01-07", 150.0).0
    == "2027-01-11"
}

test "if no ending has a yield, the yield to worst is refused for the first" {
  expect unsolved_ending(step_callable(), "2027-01-08", -50.0).0 == "2027-03-15"
}

// Tomorrow's call is rolled back to settlement, so it's worth 100 at any yield.
test "an ending with no time left only fails the request if it's worse by more than the tolerance" {
  terms = Terms { ..callable_tomorrow(), coupon_rate: 0.0, roll: :preceding }
  found = bought(terms, "2027-01-08", 100.0 + 0.999e-9)
  expect found.endings[0].outcome is :unsolved(:any_yield_fits)
  expect found.worst.date == on("2028-01-04")
  expect unsolved_ending(terms, "2027-01-08", 100.0 + 1.001e-9) is ("2027-01-09", :no_yield(_))
  expect yield_to_worst(terms, on("2027-01-08"), 100.5, is_weekday, tolerance: 0.5) succeeds
}

test "a faulty call is refused by its date, and the yield to maturity ignores it" {
  good = call_from("2034-06-01", 100.0)
  faults: List<(List<Call>, Problem)> = [
    ([good, call_on("2034-06-01", 100.0)], :call_out_of_order(on("2034-06-01"))),
    ([call_on("2024-06-01", 100.0), good], :call_out_of_order(on("2024-06-01"))),
    ([good, call_on("2044-06-01", 100.0)], :call_out_of_order(on("2044-06-01"))),
    ([call_from("2034-06-01", 0.0)], :invalid_call_price(on("2034-06-01"))),
  ]

  day = on("2027-01-08")
  for (calls, problem) in faults {
    terms = Terms { ..par_callable(), calls }
    expect yield_to_worst(terms, day, 108.0, is_weekday) fails problem
    expect price_to_worst(terms, day, 0.05, is_weekday) fails problem
    expect analyze(terms, day, 108.0, is_weekday).yield_to_maturity.to_fixed(6) == "0.043396"
  }
}

test "the yield to worst refuses a price or a tolerance that it can't use, and blames no ending" {
  bad = each(-F64.infinity(), F64.infinity(), 0.0 / 0.0)
  day = on("2027-01-08")
  expect yield_to_worst(par_callable(), day, bad, is_weekday) fails :invalid_price
  expect yield_to_worst(
    par_callable(),
    day,
    99.0,
    is_weekday,
    tolerance: bad,
  ) fails :invalid_tolerance
}

test "the price to worst is to the first call at a low yield, and to maturity at a high one" {
  (yield, price, date) =
    each((0.035, "109.696818", "2034-06-01"), (0.06, "89.282698", "2044-06-01"))
  priced = price_to_worst(par_callable(), on("2027-01-08"), yield, is_weekday)
  expect priced.endings.size == 21
  expect priced.clean_price.to_fixed(6) == price and priced.worst.date == on(date)
}

test "of endings that tie in price, the latest is the worst" {
  terms = unrolled(par_callable())
  priced = price_to_worst(terms, on("2027-06-01"), 0.05, is_weekday)
  expect priced.clean_price.to_fixed(6) == "100.000000" and priced.worst.date == terms.maturity
}

// At a yield of zero, this bond is worth 100 if it's called, and its redemption if it isn't.
fn zero_coupon(redemption: F64) -> Terms {
  Terms { ..par_callable(), coupon_rate: 0.0, redemption, calls: [call_on("2034-06-01", 100.0)] }
}

test "prices tie within the tolerance, which is 1e-9 unless it's given, and the lowest is returned" {
  day = on("2027-01-08")
  tied = price_to_worst(zero_coupon(100.0 + 0.999e-9), day, 0.0, is_weekday)
  expect tied.worst.date == on("2044-06-01") and tied.clean_price == 100.0
  expect price_to_worst(zero_coupon(100.0 + 1.001e-9), day, 0.0, is_weekday).worst.price == 100.0
  expect price_to_worst(zero_coupon(101.0), day, 0.0, is_weekday, tolerance: 1.0).worst.price
    == 101.0
}

// Counted from February 28 under 30/360, the call's payment would come before settlement.
test "a call that's paid with a coupon is discounted for the same time" {
  terms = Terms {
    ..bond("2025-10-15", "2027-08-31", 0.05, :thirty_360),
    roll: :preceding,
    calls: [call_on("2026-03-01", 100.0)],
    notice_days: 0,
  }

  called = price_to_worst(terms, on("2026-02-26"), 0.06, is_weekday).endings[0]
  expect called.ending.payment_date == on("2026-02-27")
  expect is_near(
    called.clean_price,
    (100.0 + 5.0 * 134.0 / 360.0) / 1.03.pow(1.0 / 180.0) - 5.0 * 131.0 / 360.0,
  )
}

test "a call that's rolled back to settlement isn't discounted" {
  terms = Terms { ..step_callable(), roll: :preceding, notice_days: 0 }
  called = price_to_worst(terms, on("2027-07-09"), each(0.0, 0.5), is_weekday).endings[0]
  expect called.ending.payment_date == on("2027-07-09")
  expect is_near(called.clean_price, 104.0 + 8.0 / 360.0)
}

test "the price to worst only overflows if every ending's does" {
  terms = Terms { ..par_callable(), calls: [call_from("2026-06-01", 100.0)] }
  priced = price_to_worst(terms, on("2027-01-08"), -1.999999999, is_weekday)
  expect priced.worst.date == on("2027-02-07")
  expect priced.endings.last()?.clean_price == F64.infinity()
  expect price_to_worst(
    Terms { ..terms, calls: [] },
    on("2027-01-08"),
    -1.999999999,
    is_weekday,
  ) fails :overflow
}

test "the price to worst refuses a yield or a tolerance that it can't use" {
  bad = each(-2.0, F64.infinity(), 0.0 / 0.0)
  day = on("2027-01-08")
  expect price_to_worst(par_callable(), day, bad, is_weekday) fails :invalid_yield
  expect price_to_worst(
    par_callable(),
    day,
    0.05,
    is_weekday,
    tolerance: bad,
  ) fails :invalid_tolerance
}

test "a fault in the other terms or the settlement date is refused as it is to maturity" {
  good = par_callable()
  (terms, day, problem) = each(
    (Terms { ..good, redemption: 0.0 }, on("2027-01-08"), Problem.invalid_redemption),
    (Terms { ..good, coupon_rate: -0.01 }, on("2027-01-08"), Problem.invalid_coupon_rate),
    (Terms { ..good, maturity: good.issue }, on("2027-01-08"), Problem.maturity_not_after_issue),
    (good, good.maturity, Problem.not_outstanding(good.maturity)),
  )
  expect price_at_yield(terms, day, 0.05, is_weekday) fails problem
  expect price_to_worst(terms, day, 0.05, is_weekday) fails problem
  expect yield_to_worst(terms, day, 99.0, is_weekday) fails problem
}

test "the yield to worst gives its price back, even if the price to maturity would overflow" {
  terms = Terms {
    ..par_callable(),
    calls: [call_from("2026-06-01", 100.0)],
    notice_days: 0,
    maturity: on("2074-06-01"),
  }

  found = bought(terms, "2027-01-07", 105.0)
  expect price_at_yield(terms, on("2027-01-07"), found.yield, is_weekday) fails :overflow
  expect is_near(
    price_to_worst(terms, on("2027-01-07"), found.yield, is_weekday).clean_price,
    105.0,
    1e-9,
  )
}
