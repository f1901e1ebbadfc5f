import ./src/samples { bond, on }

test "payments are rolled, and the periods still end on the maturity date" {
  holidays = Set.of([on("2027-11-15")])
  periods = coupon_schedule(
    bond("2026-11-15", "2027-11-15"),
    date => is_weekday(date) and not holidays.has(date),
  )
  expect periods.map(period => "{period.start} {period.end} {period.payment_date}")
    == ["2026-11-15 2027-05-15 2027-05-17", "2027-05-15 2027-11-15 2027-11-16"]
}

test "the calendar decides which days are the weekend" {
  periods = coupon_schedule(bond("2026-11-14", "2027-05-14"), date => date.weekday() is not (5 | 6))
  expect periods[0].payment_date == on("2027-05-16")
}

test "two coupons that would be rolled to the same day are refused" {
  terms = Terms { ..bond("2026-11-15", "2027-05-17"), last_coupon: on("2027-05-15") }
  expect coupon_schedule(terms, is_weekday) fails :payments_collide(_, _)
  expect coupon_schedule(Terms { ..terms, roll: :preceding }, is_weekday).size == 2
}

test "a calendar that never opens is refused" {
  expect coupon_schedule(bond("9998-01-15", "9999-01-15"), _ => false) fails :no_business_day(_)
}

port Exchange {
  is_open(date: Date) readonly -> Bool
}

type HolidayList { holidays: List<Date> }

HolidayList is Exchange {
  fn is_open(self, date: Date) -> Bool { is_weekday(date) and not @holidays.has(date) }
}

test "a calendar can be read through a port"
    with Exchange = HolidayList { holidays: [on("2027-05-17")] } {
  periods = coupon_schedule(bond("2026-11-15", "2027-05-15"), date => Exchange.is_open(date))
  expect periods[0].payment_date == on("2027-05-18")
}
