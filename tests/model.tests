// A slow, plain model of a bond, which calls none of the package's code. It walks through dates a
// day at a time, and differentiates the price by hand. against_model.tests compares the two.

import bondyield { Call, DayCount, Frequency, Roll, Terms }
import time { Date }

// Late days of the month are where conventions differ, so most bonds get one.
pub table CouponDay | day: time.Day {
  first             | 1
  middle            | 15
  twenty_eighth     | 28
  twenty_ninth      | 29
  thirtieth         | 30
  month_end         | 31
}

// The coupons of a shorter period could roll to the same day, which has a test of its own.
pub type DaysInStub = Int where 5 <= it <= 500
type RegularPeriods = Int where 0 <= it <= 12
pub type BasisPoints = Int where 0 <= it <= 2_000
type CommonOrLeapYear = Int where 2027 <= it <= 2028

// The ranges of these fields let a test draw any Bond. An odd period is given by its days, and may
// be short or long.
pub data Bond {
  frequency: Frequency,
  day_count: DayCount,
  roll: Roll,
  first_year: CommonOrLeapYear,
  first_month: time.Month,
  coupon_day: CouponDay,
  odd_first_period: DaysInStub?,
  regular_periods: RegularPeriods,
  odd_last_period: DaysInStub?,
  coupon: BasisPoints,
  accrues_through_settlement: Bool,
  // Unless these are true, the terms leave out what the package should be able to infer.
  always_gives_first_coupon: Bool,
  always_gives_coupon_day: Bool,
}

// The model's calendar, which has a holiday on the first of each month.
pub fn is_open(date: Date) -> Bool { date.weekday() <= 5 and date.day != 1 }

pub fn shifted(date: Date, days: Int) -> Date { date.plus_days(days) else panic("it's near 2028") }

pub fn Bond.per_year(self) -> Int {
  match @frequency {
    :annual => 1
    :semiannual => 2
    :quarterly => 4
  }
}

// The regular date that's `count` periods after the first coupon.
pub fn Bond.regular_date(self, count: Int) -> Date {
  first = Date { year: @first_year, month: @first_month, day: 1 }
  month = first.plus_months(count * 12 / @per_year()) else panic("it's near 2028")
  month.with_day(@coupon_day.day)
}

// Enough regular dates to surround the bond's life.
fn Bond.regular_dates(self) -> List<Date> { List.filled_by(30, i => @regular_date(i - 8)) }

// The issue date, and then every coupon date.
pub fn Bond.dates(self) -> List<Date> {
  issue = @odd_first_period.map(days => shifted(@regular_date(0), -days)) else @regular_date(-1)
  var dates: List<Date> = [issue]
  for count in 0..=@regular_periods { dates.push(@regular_date(count)) }
  if @odd_last_period is some(days) { dates.push(shifted(@regular_date(@regular_periods), days)) }
  dates
}

pub fn Bond.maturity(self) -> Date { @dates().last() else panic("a bond has dates") }

fn ends_month(date: Date) -> Bool { shifted(date, 1).day == 1 }

// The cases in which README.md says to give `coupon_day`.
fn Bond.needs_coupon_day(self, issue: Date, given_dates: [Date]) -> Bool {
  regular = @regular_dates()
  if @coupon_day is :month_end {
    regular.has(issue.with_day(31))
      and not ends_month(issue)
      and given_dates.all(date => date.day <= issue.day)
  } else {
    given_dates.all(ends_month) and (ends_month(issue) or not regular.has(issue))
  }
}

// The terms that a caller would write after reading README.md.
pub fn Bond.terms(self) -> Terms {
  dates = @dates()
  gives_first_coupon = @always_gives_first_coupon or dates[0] < @regular_date(-1)
  var given_dates: List<Date> = [@regular_date(@regular_periods)]
  if gives_first_coupon { given_dates.push(dates[1]) }

  Terms {
    issue: dates[0],
    maturity: dates[dates.size - 1],
    coupon_rate: F64(@coupon) / 10_000.0,
    frequency: @frequency,
    day_count: @day_count,
    first_coupon: if gives_first_coupon { dates[1] } else { none },
    last_coupon: if @odd_last_period is none { none } else { dates[dates.size - 2] },
    coupon_day: if @always_gives_coupon_day or @needs_coupon_day(dates[0], given_dates) {
      @coupon_day.day
    } else {
      none
    },
    roll: @roll,
    accrues_through_settlement: @accrues_through_settlement,
  }
}

fn next_open(date: Date, step: Int) -> Date {
  var day = date
  while not is_open(day) { day = shifted(day, step) }
  day
}

pub fn Bond.paid_on(self, due: Date) -> Date {
  later = next_open(due, 1)
  earlier = next_open(due, -1)
  match @roll {
    :following => later
    :modified_following => if later.month == due.month { later } else { earlier }
    :preceding => earlier
    :modified_preceding => if earlier.month == due.month { earlier } else { later }
    :unadjusted => due
  }
}

fn ends_february(date: Date) -> Bool { date.month == 2 and ends_month(date) }

pub fn Bond.days(self, from: Date, to: Date) -> Int {
  if @day_count is not :thirty_360 { return to.day_number() - from.day_number() }

  regular = @regular_dates()
  if regular.find(from) is some(i) and regular.find(to) is some(j) {
    return (j - i) * 360 / @per_year()
  }

  var d1: Int = from.day, d2: Int = to.day
  if @coupon_day.day >= 30 and ends_february(from) {
    if ends_february(to) { d2 = 30 }
    d1 = 30
  }

  if d2 == 31 and d1 >= 30 { d2 = 30 }
  if d1 == 31 { d1 = 30 }
  360 * (to.year - from.year) + 30 * (to.month - from.month) + d2 - d1
}

fn Bond.years(self, from: Date, to: Date) -> F64 {
  if @day_count is not :actual_actual {
    return F64(@days(from, to)) / if @day_count is :actual_365 { 365.0 } else { 360.0 }
  }

  regular = @regular_dates()
  var years = 0.0
  for i in 1..regular.size {
    overlap = time.days_between(max(from, regular[i - 1]), min(to, regular[i]))
    length = time.days_between(regular[i - 1], regular[i])
    if overlap > 0 { years += F64(overlap) / F64(length * @per_year()) }
  }

  years
}

pub fn Bond.interest(self, from: Date, to: Date) -> F64 { F64(@coupon) / 100.0 * @years(from, to) }

// The days of all the periods before the one that a date falls in, and then those from its start.
fn Bond.place(self, date: Date) -> Int {
  dates = if @coupon == 0 { @regular_dates() } else { @dates() }
  starts = dates.filter(each => each <= date)
  var days = @days(starts[starts.size - 1], date)
  for i in 1..starts.size { days += @days(starts[i - 1], starts[i]) }
  days
}

pub fn Bond.years_to_payment(self, settlement: Date, due: Date) -> F64 {
  paid = @paid_on(due)
  if paid <= settlement { return 0.0 }
  if @day_count is not :thirty_360 { return @years(settlement, paid) }

  F64(@place(paid) - @place(settlement)) / 360.0
}

data Payment { amount: F64, years: F64 }

// The price includes accrued interest.
pub data Value { price: F64, duration: F64, convexity: F64 }

// Duration and convexity are weighted averages over the payments. The weights are their values on
// the day of the one that's discounted least, so they stay in range at any yield.
fn Bond.value(self, payments: [Payment], yield: F64) -> Value {
  per_year = F64(@per_year())
  growth = 1.0 + yield / per_year
  least_discounted = payments[if yield >= 0.0 { 0 } else { payments.size - 1 }]
  var price = 0.0, weights = 0.0, times = 0.0, squares = 0.0
  for payment in payments {
    Payment { amount, years } = payment
    price += amount * growth.pow(-years * per_year)
    weight = amount * growth.pow((least_discounted.years - years) * per_year)
    weights += weight
    times += weight * years
    squares += weight * years * (years + 1.0 / per_year)
  }

  Value {
    price,
    duration: times / weights / growth,
    convexity: squares / weights / growth / growth,
  }
}

// A bond that's bought on `settlement`, with the terms on which it can be repaid.
pub data Purchase {
  bond: Bond,
  settlement: Date,
  redemption: F64 = 100.0,
  calls: List<Call> = [],
  notice_days: Int = 30,
}

pub fn Purchase.terms(self) -> Terms {
  Terms { ..@bond.terms(), redemption: @redemption, calls: @calls, notice_days: @notice_days }
}

// The start and the end of the period that the purchase settles in.
pub fn Purchase.period(self) -> (Date, Date) {
  dates = @bond.dates()
  passed = dates.count(date => date <= @settlement)
  (dates[passed - 1], dates[passed])
}

// The days and the interest that have accrued.
pub fn Purchase.accrual(self) -> (Int, F64) {
  (start, end) = @period()
  if not @bond.accrues_through_settlement {
    return (@bond.days(start, @settlement), @bond.interest(start, @settlement))
  }

  if @settlement == shifted(end, -1) { return (@bond.days(start, end), @bond.interest(start, end)) }

  tomorrow = shifted(@settlement, 1)
  days = if @settlement == start { 1 } else { @bond.days(start, tomorrow) }
  if @bond.day_count is :thirty_360 { return (days, F64(@bond.coupon * days) / 36_000.0) }

  (days, @bond.interest(start, @settlement) + @bond.interest(@settlement, tomorrow))
}

pub fn Purchase.accrued_interest(self) -> F64 { @accrual().1 }

// A way for the bond to end, by a call or at maturity.
pub data Repayment { date: Date, price: F64 }

pub fn Purchase.at_maturity(self) -> Repayment {
  Repayment { date: @bond.maturity(), price: @redemption }
}

// Asks of each day whether the latest call so far could take effect on it.
pub fn Purchase.repayments(self) -> List<Repayment> {
  dates = @bond.dates()
  maturity = @at_maturity()
  var repayments = List<Repayment>(), used = Set<Date>()
  for waited, date in @settlement.through(shifted(maturity.date, -1)) {
    if waited == 0 or waited < @notice_days { continue }

    call = @calls.last_where(each => each.date <= date) else continue
    if not call.is_continuous and date != call.date { continue }

    tomorrow = shifted(date, 1)
    new_price = if tomorrow == maturity.date {
      maturity.price
    } else {
      @calls.first_where(each => each.date == tomorrow)?.price
    }

    rises_tomorrow = new_price is some(price) and price > call.price
    if not used.has(call.date) or dates.has(date) or rises_tomorrow {
      repayments.push(Repayment { date, price: call.price })
    }

    used.add(call.date)
  }

  repayments.push(maturity)
  repayments
}

// The issue date, and then every coupon date up to this one.
fn Purchase.dates_until(self, date: Date) -> List<Date> {
  @bond.dates().filter(each => each <= date)
}

pub fn Purchase.unfinished_interest(self, date: Date) -> F64 {
  @bond.interest(@dates_until(date).last() else panic("it's after issue"), date)
}

pub fn Purchase.value_to(self, repayment: Repayment, yield: F64) -> Value {
  var dates = @dates_until(repayment.date)
  dates.push_unique(repayment.date)

  var payments = List<Payment>()
  for i in 1..dates.size {
    if dates[i] <= @settlement { continue }

    amount = @bond.interest(dates[i - 1], dates[i])
      + if i == dates.size - 1 { repayment.price } else { 0.0 }

    // An extreme yield would make an empty payment zero times infinity.
    if amount > 0.0 {
      payments.push(Payment { amount, years: @bond.years_to_payment(@settlement, dates[i]) })
    }
  }

  @bond.value(payments, yield)
}

pub fn Purchase.clean_price_to(self, repayment: Repayment, yield: F64) -> F64 {
  @value_to(repayment, yield).price - @accrued_interest()
}

pub fn Purchase.value(self, yield: F64) -> Value { @value_to(@at_maturity(), yield) }

pub fn Purchase.clean_price(self, yield: F64) -> F64 { @clean_price_to(@at_maturity(), yield) }

pub fn Purchase.has_time_left(self) -> Bool { @value(0.0).duration >= 1e-11 }

// The prices at the highest and the lowest yield that a float can hold.
pub fn Purchase.lowest_price(self) -> F64 { @clean_price(F64.max_value()) }

pub fn Purchase.highest_price(self) -> F64 { @clean_price(F64(-@bond.per_year()).nextafter(0.0)) }

// What the price tends to as the yield grows without end.
pub fn Purchase.limit_price(self) -> F64 { @clean_price(F64.infinity()) }
