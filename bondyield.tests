import ./src/samples { bond, is_near, on, unrolled }
import ./tests/requests { yield_of }

test "payments are rolled, and the periods still end on the maturity date" {
  holidays = Set.of([on("2027-11-15")])
  periods = coupon_schedule(
    bond("2026-11-15", "2027-11-15"),
    date => is_weekday(date) and not holidays.has(date),
  )
  expect periods.map(period => "{period.start} {period.end} {period.payment_date}")
    == ["2026-11-15 2027-05-15 2027-05-17", "2027-05-15 2027-11-15 2027-11-16"]
}

test "unless the terms say otherwise, a payment rolls forward, even into the next month" {
  periods = coupon_schedule(bond("2027-01-31", "2027-07-31"), is_weekday)
  expect periods[0].payment_date == on("2027-08-02")
}

test "the calendar decides which days are the weekend" {
  periods = coupon_schedule(bond("2026-11-14", "2027-05-14"), date => date.weekday() is not (5 | 6))
  expect periods[0].payment_date == on("2027-05-16")
}

test "two coupons that would be rolled to the same day are refused" {
  terms = Terms { ..bond("2026-11-15", "2027-05-17"), last_coupon: on("2027-05-15") }
  expect coupon_schedule(terms, is_weekday) fails :payments_collide(_, _)
  expect coupon_schedule(Terms { ..terms, roll: :preceding }, is_weekday).size == 2
}

test "a calendar that never opens is refused" {
  expect coupon_schedule(bond("9998-01-15", "9999-01-15"), _ => false) fails :no_business_day(_)
}

port Exchange {
  is_open(date: Date) readonly -> Bool
}

type HolidayList { holidays: List<Date> }

HolidayList is Exchange {
  fn is_open(self, date: Date) -> Bool { is_weekday(date) and not @holidays.has(date) }
}

test "a calendar can be read through a port"
    with Exchange = HolidayList { holidays: [on("2027-05-17")] } {
  periods = coupon_schedule(bond("2026-11-15", "2027-05-15"), date => Exchange.is_open(date))
  expect periods[0].payment_date == on("2027-05-18")
}

test "each day count sets the size of a short, a regular and a long coupon" {
  (convention, years) = each(
    (DayCount.thirty_360, [60.0 / 360.0, 0.5, 240.0 / 360.0]),
    (DayCount.actual_360, [61.0 / 360.0, 184.0 / 360.0, 243.0 / 360.0]),
    (DayCount.actual_365, [61.0 / 365.0, 184.0 / 365.0, 243.0 / 365.0]),
    (DayCount.actual_actual, [61.0 / 362.0, 0.5, 0.5 + 61.0 / 368.0]),
  )
  terms = Terms {
    ..bond("2027-03-15", "2028-07-15", 0.05, convention),
    last_coupon: on("2027-11-15"),
  }

  periods = coupon_schedule(terms, is_weekday)
  expect periods.size == 3
  for i, period in periods { expect is_near(period.coupon, 5.0 * years[i]) }
}

test "a coupon rate that makes no sense is refused" {
  terms = bond("2027-01-15", "2028-01-15")
  coupon_rate = each(-0.01, F64.infinity(), 0.0 / 0.0)
  expect coupon_schedule(Terms { ..terms, coupon_rate }, is_weekday) fails :invalid_coupon_rate
  expect coupon_schedule(Terms { ..terms, coupon_rate: 1e308 }, is_weekday) fails :overflow
}

test "interest accrues by each day count" {
  (convention, days, days_in_period, interest) = each(
    (DayCount.thirty_360, 76, 180, 5.0 * 76.0 / 360.0),
    (DayCount.actual_360, 77, 184, 5.0 * 77.0 / 360.0),
    (DayCount.actual_365, 77, 184, 5.0 * 77.0 / 365.0),
    (DayCount.actual_actual, 77, 184, 2.5 * 77.0 / 184.0),
  )
  terms = bond("2026-11-15", "2030-11-15", 0.05, convention)
  owed = accrued(terms, on("2027-07-31"), is_weekday)
  expect owed.period.start == on("2027-05-15")
  expect owed.days == days and owed.days_in_period == days_in_period
  expect is_near(owed.interest, interest)
}

test "accrual starts again on the coupon date, though its payment is rolled" {
  terms = bond("2026-11-15", "2030-11-15")
  expect accrued(terms, on("2027-05-14"), is_weekday).days == 180
  expect accrued(terms, on("2027-05-15"), is_weekday).interest == 0.0
  expect accrued(terms, on("2027-05-16"), is_weekday).days == 1
}

test "a bond settles from its issue date to the day before maturity" {
  terms = bond("2026-11-15", "2030-11-15")
  expect accrued(terms, on(each("2026-11-15", "2030-11-14")), is_weekday) succeeds
  expect accrued(terms, on(each("2026-11-14", "2030-11-15")), is_weekday) fails :not_outstanding(_)
}

test "prices match the Treasury's example in 31 CFR 356, and Excel's for PRICE and ODDFPRICE" {
  treasury = unrolled(bond("1990-05-15", "2020-05-15", 0.0875, :actual_actual))
  expect price_at_yield(treasury, on("1990-05-15"), 0.0884, is_weekday).to_fixed(6) == "99.057893"

  regular = unrolled(bond("2007-11-15", "2017-11-15", 0.0575, :thirty_360))
  expect price_at_yield(regular, on("2008-02-15"), 0.065, is_weekday).to_fixed(5) == "94.63436"

  short_first = unrolled(bond("2008-10-15", "2021-03-01", 0.0785, :actual_actual))
  expect price_at_yield(short_first, on("2008-11-11"), 0.0625, is_weekday).to_fixed(4) == "113.5977"
}

test "a rolled payment is discounted to the day that it's paid, and earns nothing for the wait" {
  terms = bond("2026-11-15", "2027-05-15")
  expect is_near(
    price_at_yield(terms, on("2026-11-15"), 0.06, is_weekday),
    102.5 / 1.03.pow(1.0 + 2.0 / 184.0),
  )
  expect is_near(
    price_at_yield(
      Terms { ..terms, roll: :preceding, redemption: 105.0 },
      on("2026-11-15"),
      0.06,
      is_weekday,
    ),
    107.5 / 1.03.pow(180.0 / 181.0),
  )
}

test "a coupon that was rolled back to before settlement counts at its face value" {
  terms = Terms { ..bond("2026-11-16", "2027-11-16"), roll: :preceding }
  expect is_near(
    price_at_yield(terms, on("2027-05-15"), 0.06, is_weekday),
    2.5 + 102.5 / 1.03.pow(1.0 + 1.0 / 181.0) - 2.5 * 180.0 / 181.0,
  )
}

test "a yield or a redemption that the formula can't use is refused" {
  terms = bond("2027-01-15", "2057-01-15")
  day = on("2027-02-01")
  expect price_at_yield(
    terms,
    day,
    each(-2.0, F64.infinity(), 0.0 / 0.0),
    is_weekday,
  ) fails :invalid_yield
  expect price_at_yield(terms, day, -1.999999999, is_weekday) fails :overflow

  redemption = each(0.0, F64.infinity(), 0.0 / 0.0)
  expect price_at_yield(
    Terms { ..terms, redemption },
    day,
    0.05,
    is_weekday,
  ) fails :invalid_redemption
}

test "a redemption has to be above zero, however slightly" {
  terms = unrolled(bond("2027-01-15", "2028-01-15", 0.0, :thirty_360))
  day = on("2027-01-15")
  expect price_at_yield(Terms { ..terms, redemption: 1e-300 }, day, 0.0, is_weekday) == 1e-300
  expect analyze(
    Terms { ..terms, redemption: each(-1e-300, -100.0) },
    day,
    99.0,
    is_weekday,
  ) fails :invalid_redemption
}

test "at each frequency, yields stop just above -100% for a period" {
  (frequency, floor) = each((Frequency.annual, -1.0), (:semiannual, -2.0), (:quarterly, -4.0))
  terms = Terms { ..bond("2027-01-15", "2028-01-15"), frequency }
  day = on("2027-02-01")
  expect price_at_yield(terms, day, floor, is_weekday) fails :invalid_yield
  expect price_at_yield(terms, day, floor.nextafter(0.0), is_weekday) succeeds
}

test "even a tiny coupon counts toward the price" {
  terms = unrolled(bond("2027-01-15", "2028-01-15", 1e-12, :thirty_360))
  expect is_near(price_at_yield(terms, on("2027-01-15"), 0.0, is_weekday), 100.0 + 1e-10)
}

// Returns the range that's reported for a price that has no yield.
fn reach_of(terms: Terms, settlement: Str, price: F64) -> Reach {
  found = yield_of(terms, settlement, price) catch :no_yield(reach) { return reach }
  panic("{price} has the yield {found}")
}

test "yields match Excel's examples for YIELD and ODDFYIELD" {
  regular = unrolled(bond("2007-11-15", "2016-11-15", 0.0575, :thirty_360))
  expect yield_of(regular, "2008-02-15", 95.04287).to_fixed(7) == "0.0650000"

  short_first = unrolled(bond("2008-10-15", "2021-03-01", 0.0575, :thirty_360))
  expect yield_of(short_first, "2008-11-11", 84.5).to_fixed(4) == "0.0772"
}

test "a bond at par on a coupon date yields its coupon" {
  terms = unrolled(bond("2027-02-28", "2057-02-28", 0.05, each(:thirty_360, :actual_actual)))
  expect is_near(
    yield_of(Terms { ..terms, frequency: each(Frequency.all) }, "2030-02-28", 100.0),
    0.05,
  )
}

test "a yield can be zero, negative or enormous" {
  zero_coupon = unrolled(bond("2027-01-15", "2028-01-15", 0.0, :actual_actual))
  expect is_near(yield_of(zero_coupon, "2027-07-15", 100.0), 0.0)
  expect is_near(yield_of(zero_coupon, "2027-07-15", 125.0), -0.4)
  expect is_near(yield_of(zero_coupon, "2028-01-14", 50.0) / 2.0.powi(185), 1.0)
}

test "a price that's too high or too low is refused, with the range that could be reached" {
  terms = unrolled(bond("2027-01-15", "2028-01-15", 0.0, :actual_actual))
  price = each(1.0, 150.0)
  reach = reach_of(terms, "2028-01-14", price)

  // With a day left, 1 + yield / 2 can be from 2^-53 to 2^1023.
  expect is_near(reach.lowest, 100.0 / 2.0.pow(1023.0 / 184.0))
  expect is_near(reach.highest, 100.0 * 2.0.pow(53.0 / 184.0))
  expect reach.nearest == if price == 1.0 { reach.lowest } else { reach.highest }
  expect yield_of(terms, "2028-01-14", each(reach.lowest + 1e-6, reach.highest)) succeeds
}

test "a price that's within the tolerance below the reachable range has a yield" {
  terms = unrolled(bond("2027-01-15", "2028-01-15", 0.0, :actual_actual))
  day = on("2028-01-14")
  lowest = price_at_yield(terms, day, F64.max_value(), is_weekday)
  found = yield_of(terms, "2028-01-14", each(lowest, lowest - 0.999e-9))
  expect price_at_yield(terms, day, found, is_weekday) == lowest
  expect yield_of(terms, "2028-01-14", lowest - 1.001e-9) fails :no_yield(_)
}

test "once interest has accrued, a clean price of zero has a yield" {
  terms = bond("2026-11-15", "2036-11-15", 0.045)
  expect yield_of(terms, "2027-01-08", 0.0).to_fixed(6) == "11.689502"
}

test "a bond that costs nothing in all has no yield" {
  terms = unrolled(bond("2027-01-15", "2057-01-15", 0.0, :thirty_360))
  expect reach_of(terms, "2027-04-15", 0.0)
    == Reach { lowest: 0.0, highest: F64.infinity(), nearest: 0.0 }
  expect reach_of(Terms { ..terms, coupon_rate: 0.04 }, "2027-04-15", -5.0).lowest == -1.0
}

test "a bond that costs no more than the coupon that it pays at once has no yield" {
  terms = Terms { ..bond("2026-11-16", "2037-11-16"), roll: :preceding }
  limit = 2.5 - 2.5 * 180.0 / 181.0
  day = on("2027-05-15")
  expect analyze(terms, day, limit - 1e-6, is_weekday, tolerance: 1.0) fails :no_yield(_)
  expect analyze(terms, day, limit + 1e-6, is_weekday) succeeds
}

test "a price that's only just above the lowest reachable one has a yield" {
  terms = unrolled(bond("2027-01-15", "2028-01-15", 0.0, :thirty_360))
  expect is_near(yield_of(terms, "2027-01-15", 1e-38) / 2e20, 1.0)
}

test "a price between those of two neighboring yields needs a tolerance that covers the gap" {
  terms = unrolled(bond("2027-01-15", "2028-01-15", 0.0, :actual_actual))
  reach = reach_of(terms, "2028-01-14", 121.0)
  expect reach.lowest < 121.0 < reach.highest and is_near(reach.nearest, 121.0, 0.1)

  gap = (reach.nearest - 121.0).abs()
  expect analyze(terms, on("2028-01-14"), 121.0, is_weekday, tolerance: gap) succeeds
  expect analyze(terms, on("2028-01-14"), 121.0, is_weekday, tolerance: gap * 0.99) fails :no_yield(
    _
  )
}

test "of two neighboring yields, the one that's nearer in price is chosen" {
  terms = unrolled(bond("2027-01-15", "2028-01-15", 0.0, :actual_actual))
  day = on("2028-01-14")

  // Just above -200%, one step between floats moves the price by about 0.1.
  low = -2.0 + F64(each(1..=8)) * F64.epsilon()
  high = low.nextafter(0.0)
  (nearer, farther) = each((low, high), (high, low))
  nearest = price_at_yield(terms, day, nearer, is_weekday)
  price = 0.51 * nearest + 0.49 * price_at_yield(terms, day, farther, is_weekday)
  expect analyze(terms, day, price, is_weekday, tolerance: 1.0).yield_to_maturity == nearer
  expect reach_of(terms, "2028-01-14", price).nearest == nearest
}

test "the tolerance is 1e-9 unless it's given" {
  terms = unrolled(bond("2027-01-15", "2028-01-15", 0.0, :actual_actual))
  highest = reach_of(terms, "2028-01-14", 150.0).highest
  expect yield_of(terms, "2028-01-14", highest + 0.999e-9) succeeds
  expect yield_of(terms, "2028-01-14", highest + 1.001e-9) fails :no_yield(_)
}

test "a tolerance of zero asks for the exact price" {
  terms = bond("2027-01-15", "2030-01-15")
  day = on("2027-02-01")
  price = price_at_yield(terms, day, each(-0.01, 0.0, 0.06, 3.0), is_weekday)
  found = analyze(terms, day, price, is_weekday, tolerance: 0.0).yield_to_maturity
  expect price_at_yield(terms, day, found, is_weekday) == price
}

test "a tolerance below zero is refused" {
  terms = bond("2027-01-15", "2030-01-15")
  tolerance = each(-1e-300, -0.5, -2.0)
  expect analyze(terms, on("2027-02-01"), 99.0, is_weekday, tolerance) fails :invalid_tolerance
}

test "with no time left, the price doesn't decide a yield" {
  terms = unrolled(bond("2027-01-31", "2027-07-31", 0.05, :thirty_360))
  expect yield_of(terms, "2027-07-30", 100.0) fails :any_yield_fits
  expect reach_of(terms, "2027-07-30", each(99.0, 101.0))
    == Reach { lowest: 100.0, highest: 100.0, nearest: 100.0 }

  side = each(-1.0, 1.0)
  expect yield_of(terms, "2027-07-30", 100.0 + side * 0.999e-9) fails :any_yield_fits
  expect yield_of(terms, "2027-07-30", 100.0 + side * 1.001e-9) fails :no_yield(_)
}

test "a price or a tolerance that isn't a usable number is refused" {
  terms = bond("2027-01-15", "2030-01-15")
  bad = each(F64.infinity(), -F64.infinity(), 0.0 / 0.0)
  expect analyze(terms, on("2027-02-01"), bad, is_weekday) fails :invalid_price
  expect analyze(terms, on("2027-02-01"), 99.0, is_weekday, tolerance: bad) fails :invalid_tolerance
}

fn analyze_at_yield(terms: Terms, settlement: Str, yield: F64) -> Analysis {
  analyze(
    terms,
    on(settlement),
    price_at_yield(terms, on(settlement), yield, is_weekday),
    is_weekday,
  )
}

test "modified duration matches Excel's example for MDURATION" {
  terms = unrolled(bond("2008-01-01", "2016-01-01", 0.08, :actual_actual))
  expect analyze_at_yield(terms, "2008-01-01", 0.09).modified_duration.to_fixed(3) == "5.736"
}

// Bumped prices couldn't get this close.
test "a zero-coupon bond's duration and convexity match their closed forms to 12 places" {
  terms = unrolled(bond("2027-01-15", "2037-01-15", 0.0, :thirty_360))
  yield = each(-0.01, 0.0, 0.06, 0.5)
  analysis = analyze_at_yield(terms, "2027-04-15", yield)
  growth = 1.0 + yield / 2.0
  expect is_near(analysis.modified_duration, 9.75 / growth)
  expect is_near(analysis.convexity, 9.75 * 10.25 / (growth * growth))
}

test "duration and convexity are right even if the price's derivatives wouldn't fit in a float" {
  terms = unrolled(bond("2027-01-15", "2057-01-15", 0.0, :thirty_360))
  price = each(1e-320, 1e-315, 1e298, 1e305)
  analysis = analyze(terms, on("2027-01-15"), price, is_weekday, tolerance: price * 1e-5 + 1e-9)
  growth = 1.0 + analysis.yield_to_maturity / 2.0
  expect is_near(analysis.modified_duration * growth, 30.0)
  expect is_near(analysis.convexity * growth * growth, 30.0 * 30.5, 1e-10)
}
