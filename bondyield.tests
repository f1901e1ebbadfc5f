import ./src/samples { bond, is_near, on }

test "payments are rolled, and the periods still end on the maturity date" {
  holidays = Set.of([on("2027-11-15")])
  periods = coupon_schedule(
    bond("2026-11-15", "2027-11-15"),
    date => is_weekday(date) and not holidays.has(date),
  )
  expect periods.map(period => "{period.start} {period.end} {period.payment_date}")
    == ["2026-11-15 2027-05-15 2027-05-17", "2027-05-15 2027-11-15 2027-11-16"]
}

test "the calendar decides which days are the weekend" {
  periods = coupon_schedule(bond("2026-11-14", "2027-05-14"), date => date.weekday() is not (5 | 6))
  expect periods[0].payment_date == on("2027-05-16")
}

test "two coupons that would be rolled to the same day are refused" {
  terms = Terms { ..bond("2026-11-15", "2027-05-17"), last_coupon: on("2027-05-15") }
  expect coupon_schedule(terms, is_weekday) fails :payments_collide(_, _)
  expect coupon_schedule(Terms { ..terms, roll: :preceding }, is_weekday).size == 2
}

test "a calendar that never opens is refused" {
  expect coupon_schedule(bond("9998-01-15", "9999-01-15"), _ => false) fails :no_business_day(_)
}

port Exchange {
  is_open(date: Date) readonly -> Bool
}

type HolidayList { holidays: List<Date> }

HolidayList is Exchange {
  fn is_open(self, date: Date) -> Bool { is_weekday(date) and not @holidays.has(date) }
}

test "a calendar can be read through a port"
    with Exchange = HolidayList { holidays: [on("2027-05-17")] } {
  periods = coupon_schedule(bond("2026-11-15", "2027-05-15"), date => Exchange.is_open(date))
  expect periods[0].payment_date == on("2027-05-18")
}

test "each day count sets the size of a short, a regular and a long coupon" {
  (convention, years) = each(
    (DayCount.thirty_360, [60.0 / 360.0, 0.5, 240.0 / 360.0]),
    (DayCount.actual_360, [61.0 / 360.0, 184.0 / 360.0, 243.0 / 360.0]),
    (DayCount.actual_365, [61.0 / 365.0, 184.0 / 365.0, 243.0 / 365.0]),
    (DayCount.actual_actual, [61.0 / 362.0, 0.5, 0.5 + 61.0 / 368.0]),
  )
  terms = Terms {
    ..bond("2027-03-15", "2028-07-15"),
    day_count: convention,
    last_coupon: on("2027-11-15"),
  }

  periods = coupon_schedule(terms, is_weekday)
  expect periods.size == 3
  for i, period in periods { expect is_near(period.coupon, 5.0 * years[i]) }
}

test "a coupon rate that makes no sense is refused" {
  terms = bond("2027-01-15", "2028-01-15")
  coupon_rate = each(-0.01, F64.infinity(), 0.0 / 0.0)
  expect coupon_schedule(Terms { ..terms, coupon_rate }, is_weekday) fails :invalid_coupon_rate
  expect coupon_schedule(Terms { ..terms, coupon_rate: 1e308 }, is_weekday) fails :overflow
}

test "interest accrues by each day count" {
  (convention, days, days_in_period, interest) = each(
    (DayCount.thirty_360, 76, 180, 5.0 * 76.0 / 360.0),
    (DayCount.actual_360, 77, 184, 5.0 * 77.0 / 360.0),
    (DayCount.actual_365, 77, 184, 5.0 * 77.0 / 365.0),
    (DayCount.actual_actual, 77, 184, 2.5 * 77.0 / 184.0),
  )
  terms = Terms { ..bond("2026-11-15", "2030-11-15"), day_count: convention }
  owed = accrued(terms, on("2027-07-31"), is_weekday)
  expect owed.period.start == on("2027-05-15")
  expect owed.days == days and owed.days_in_period == days_in_period
  expect is_near(owed.interest, interest)
}

test "accrual starts again on the coupon date, though its payment is rolled" {
  terms = bond("2026-11-15", "2030-11-15")
  expect accrued(terms, on("2027-05-14"), is_weekday).days == 180
  expect accrued(terms, on("2027-05-15"), is_weekday).interest == 0.0
  expect accrued(terms, on("2027-05-16"), is_weekday).days == 1
}

test "a bond settles from its issue date to the day before maturity" {
  terms = bond("2026-11-15", "2030-11-15")
  expect accrued(terms, on(each("2026-11-15", "2030-11-14")), is_weekday) succeeds
  expect accrued(terms, on(each("2026-11-14", "2030-11-15")), is_weekday) fails :not_outstanding(_)
}
