// Compares the package with a slow, plain model, on generated bonds. The model calls none of the
// package's code. It walks through dates a day at a time, and differentiates the price by hand.

import bondyield { Analysis, Call, DayCount, Frequency, Problem, Reach, Roll, Terms }
import time { Date }

// Late days of the month are where conventions differ, so most bonds get one.
table CouponDay | day: time.Day {
  first         | 1
  middle        | 15
  twenty_eighth | 28
  twenty_ninth  | 29
  thirtieth     | 30
  month_end     | 31
}

// The coupons of a shorter period could roll to the same day, which has a test of its own.
type DaysInStub = Int where 5 <= it <= 500
type RegularPeriods = Int where 0 <= it <= 12
type BasisPoints = Int where 0 <= it <= 2_000
type CommonOrLeapYear = Int where 2027 <= it <= 2028

// A recipe for a bond. An odd period is given by its days, and may be short or long.
data Recipe {
  frequency: Frequency,
  day_count: DayCount,
  roll: Roll,
  first_year: CommonOrLeapYear,
  first_month: time.Month,
  coupon_day: CouponDay,
  odd_first_period: DaysInStub?,
  regular_periods: RegularPeriods,
  odd_last_period: DaysInStub?,
  coupon: BasisPoints,
  accrues_through_settlement: Bool,
  // Unless these are true, the terms leave out what the package should be able to infer.
  always_gives_first_coupon: Bool,
  always_gives_coupon_day: Bool,
}

fn is_open(date: Date) -> Bool { date.weekday() <= 5 and date.day != 1 }

fn shifted(date: Date, days: Int) -> Date { date.plus_days(days) else panic("it's near 2028") }

fn Recipe.per_year(self) -> Int {
  match @frequency {
    :annual => 1
    :semiannual => 2
    :quarterly => 4
  }
}

// The regular date that's `count` periods after the first coupon.
fn Recipe.regular_date(self, count: Int) -> Date {
  first = Date { year: @first_year, month: @first_month, day: 1 }
  month = first.plus_months(count * 12 / @per_year()) else panic("it's near 2028")
  month.with_day(@coupon_day.day)
}

// Enough regular dates to surround the bond's life.
fn Recipe.regular_dates(self) -> List<Date> { List.filled_by(30, i => @regular_date(i - 8)) }

// The issue date, and then every coupon date.
fn Recipe.dates(self) -> List<Date> {
  issue = @odd_first_period.map(days => shifted(@regular_date(0), -days)) else @regular_date(-1)
  var dates: List<Date> = [issue]
  for count in 0..=@regular_periods { dates.push(@regular_date(count)) }
  if @odd_last_period is some(days) { dates.push(shifted(@regular_date(@regular_periods), days)) }
  dates
}

fn Recipe.maturity(self) -> Date { @dates().last() else panic("a bond has dates") }

fn ends_month(date: Date) -> Bool { shifted(date, 1).day == 1 }

// The cases in which README.md says to give `coupon_day`.
fn Recipe.needs_coupon_day(self, issue: Date, given_dates: [Date]) -> Bool {
  regular = @regular_dates()
  if @coupon_day is :month_end {
    regular.has(issue.with_day(31))
      and not ends_month(issue)
      and given_dates.all(date => date.day <= issue.day)
  } else {
    given_dates.all(ends_month) and (ends_month(issue) or not regular.has(issue))
  }
}

// The terms that a caller would write after reading README.md.
fn Recipe.terms(self) -> Terms {
  dates = @dates()
  gives_first_coupon = @always_gives_first_coupon or dates[0] < @regular_date(-1)
  var given_dates: List<Date> = [@regular_date(@regular_periods)]
  if gives_first_coupon { given_dates.push(dates[1]) }

  Terms {
    issue: dates[0],
    maturity: dates[dates.size - 1],
    coupon_rate: F64(@coupon) / 10_000.0,
    frequency: @frequency,
    day_count: @day_count,
    first_coupon: if gives_first_coupon { dates[1] } else { none },
    last_coupon: if @odd_last_period is none { none } else { dates[dates.size - 2] },
    coupon_day: if @always_gives_coupon_day or @needs_coupon_day(dates[0], given_dates) {
      @coupon_day.day
    } else {
      none
    },
    roll: @roll,
    accrues_through_settlement: @accrues_through_settlement,
  }
}

fn next_open(date: Date, step: Int) -> Date {
  var day = date
  while not is_open(day) { day = shifted(day, step) }
  day
}

fn Recipe.paid_on(self, due: Date) -> Date {
  later = next_open(due, 1)
  earlier = next_open(due, -1)
  match @roll {
    :following => later
    :modified_following => if later.month == due.month { later } else { earlier }
    :preceding => earlier
    :modified_preceding => if earlier.month == due.month { earlier } else { later }
    :unadjusted => due
  }
}

fn ends_february(date: Date) -> Bool { date.month == 2 and ends_month(date) }

fn Recipe.days(self, from: Date, to: Date) -> Int {
  if @day_count is not :thirty_360 { return to.day_number() - from.day_number() }

  regular = @regular_dates()
  if regular.find(from) is some(i) and regular.find(to) is some(j) {
    return (j - i) * 360 / @per_year()
  }

  var d1: Int = from.day, d2: Int = to.day
  if @coupon_day.day >= 30 and ends_february(from) {
    if ends_february(to) { d2 = 30 }
    d1 = 30
  }

  if d2 == 31 and d1 >= 30 { d2 = 30 }
  if d1 == 31 { d1 = 30 }
  360 * (to.year - from.year) + 30 * (to.month - from.month) + d2 - d1
}

fn Recipe.years(self, from: Date, to: Date) -> F64 {
  if @day_count is not :actual_actual {
    return F64(@days(from, to)) / if @day_count is :actual_365 { 365.0 } else { 360.0 }
  }

  regular = @regular_dates()
  var years = 0.0
  for i in 1..regular.size {
    overlap = time.days_between(max(from, regular[i - 1]), min(to, regular[i]))
    length = time.days_between(regular[i - 1], regular[i])
    if overlap > 0 { years += F64(overlap) / F64(length * @per_year()) }
  }

  years
}

fn Recipe.interest(self, from: Date, to: Date) -> F64 { F64(@coupon) / 100.0 * @years(from, to) }

// The days of all the periods before the one that a date falls in, and then those from its start.
fn Recipe.place(self, date: Date) -> Int {
  dates = if @coupon == 0 { @regular_dates() } else { @dates() }
  starts = dates.filter(each => each <= date)
  var days = @days(starts[starts.size - 1], date)
  for i in 1..starts.size { days += @days(starts[i - 1], starts[i]) }
  days
}

fn Recipe.years_to_payment(self, settlement: Date, due: Date) -> F64 {
  paid = @paid_on(due)
  if paid <= settlement { return 0.0 }
  if @day_count is not :thirty_360 { return @years(settlement, paid) }

  F64(@place(paid) - @place(settlement)) / 360.0
}

data Payment { amount: F64, years: F64 }

// The price includes accrued interest.
data Value { price: F64, duration: F64, convexity: F64 }

// Duration and convexity are weighted averages over the payments. The weights are their values on
// the day of the one that's discounted least, so they stay in range at any yield.
fn Recipe.value(self, payments: [Payment], yield: F64) -> Value {
  per_year = F64(@per_year())
  growth = 1.0 + yield / per_year
  least_discounted = payments[if yield >= 0.0 { 0 } else { payments.size - 1 }]
  var price = 0.0, weights = 0.0, times = 0.0, squares = 0.0
  for payment in payments {
    Payment { amount, years } = payment
    price += amount * growth.pow(-years * per_year)
    weight = amount * growth.pow((least_discounted.years - years) * per_year)
    weights += weight
    times += weight * years
    squares += weight * years * (years + 1.0 / per_year)
  }

  Value {
    price,
    duration: times / weights / growth,
    convexity: squares / weights / growth / growth,
  }
}

fn agrees(a: F64, b: F64) -> Bool {
  if b.is_finite() { (a - b).abs() <= 1e-10 * max(1.0, b.abs()) } else { a == b }
}

// This compares ten digits however small the numbers are, until floats begin to lose digits.
fn has_same_digits(a: F64, b: F64) -> Bool { (a - b).abs() <= 1e-10 * b.abs() + 1e-310 }

fn expect_same_risk(analysis: Analysis, value: Value) {
  expect has_same_digits(analysis.modified_duration, value.duration)
  expect has_same_digits(analysis.convexity, value.convexity)
}

test "the schedule agrees with the model" (recipe: Recipe) {
  dates = recipe.dates()
  periods = bondyield.coupon_schedule(recipe.terms(), is_open)
  expect periods.size == dates.size - 1
  for i, period in periods {
    expect period.start == dates[i] and period.end == dates[i + 1]
    expect period.payment_date == recipe.paid_on(period.end)
    expect agrees(period.coupon, recipe.interest(period.start, period.end))
  }
}

const one_period_bond = Recipe {
  frequency: :semiannual,
  day_count: :thirty_360,
  roll: :unadjusted,
  first_year: 2027,
  first_month: 1,
  coupon_day: :middle,
  odd_first_period: none,
  regular_periods: 0,
  odd_last_period: none,
  coupon: 500,
  accrues_through_settlement: false,
  always_gives_first_coupon: false,
  always_gives_coupon_day: false,
}

// Few generated bonds have a date that February cuts short, so this tries every month and day.
test "coupon dates are inferred as the model has them, for every short bond" {
  recipe = Recipe {
    ..one_period_bond,
    frequency: each(Frequency.all),
    first_year: each(2027, 2028),
    first_month: each(1..=12),
    coupon_day: each(CouponDay.all),
  }

  odd_periods: List<DaysInStub?> = [none, 5, 400]
  for regular_periods in 0..=4 {
    for odd_first_period in odd_periods {
      for odd_last_period in odd_periods {
        bond = Recipe { ..recipe, regular_periods, odd_first_period, odd_last_period }
        periods = bondyield.coupon_schedule(bond.terms(), is_open)
        expect periods.map(period => period.end) == bond.dates()[1..]
      }
    }
  }
}

// The bond is bought on `settlement`, and has these terms for its repayment.
data Purchase {
  recipe: Recipe,
  settlement: Date,
  redemption: F64 = 100.0,
  calls: List<Call> = [],
  notice_days: Int = 30,
}

fn Purchase.terms(self) -> Terms {
  Terms { ..@recipe.terms(), redemption: @redemption, calls: @calls, notice_days: @notice_days }
}

// The start and the end of the period that the purchase settles in.
fn Purchase.period(self) -> (Date, Date) {
  dates = @recipe.dates()
  passed = dates.count(date => date <= @settlement)
  (dates[passed - 1], dates[passed])
}

fn Purchase.at_maturity(self) -> Repayment {
  Repayment { date: @recipe.maturity(), price: @redemption }
}

// Half of these settle in a period's last days, where rolling and month ends matter.
data PurchaseRecipe { recipe: Recipe, period_pick: u8, day_pick: u16, is_late: Bool }

fn PurchaseRecipe.purchase(self) -> Purchase {
  dates = @recipe.dates()
  current = 1 + Int(@period_pick) % (dates.size - 1)
  (start, end) = (dates[current - 1], dates[current])
  settlement = if @is_late {
    shifted(end, -1 - Int(@day_pick) % 4)
  } else {
    shifted(start, Int(@day_pick) % time.days_between(start, end))
  }

  Purchase { recipe: @recipe, settlement }
}

fn Purchase.value(self, yield: F64) -> Value { @value_to(@at_maturity(), yield) }

// The days and the interest that have accrued.
fn Purchase.accrual(self) -> (Int, F64) {
  (start, end) = @period()
  if not @recipe.accrues_through_settlement {
    return (@recipe.days(start, @settlement), @recipe.interest(start, @settlement))
  }

  if @settlement == shifted(end, -1) {
    return (@recipe.days(start, end), @recipe.interest(start, end))
  }

  tomorrow = shifted(@settlement, 1)
  days = if @settlement == start { 1 } else { @recipe.days(start, tomorrow) }
  if @recipe.day_count is :thirty_360 { return (days, F64(@recipe.coupon * days) / 36_000.0) }

  (days, @recipe.interest(start, @settlement) + @recipe.interest(@settlement, tomorrow))
}

fn Purchase.accrued_interest(self) -> F64 { @accrual().1 }

fn Purchase.clean_price(self, yield: F64) -> F64 { @clean_price_to(@at_maturity(), yield) }

fn Purchase.has_time_left(self) -> Bool { @value(0.0).duration >= 1e-11 }

fn expect_to_agree(purchase: Purchase, yield: F64) {
  terms = purchase.terms()
  settlement = purchase.settlement
  price = purchase.clean_price(yield)
  expect agrees(bondyield.price_at_yield(terms, settlement, yield, is_open), price)
  if not purchase.has_time_left() {
    expect bondyield.analyze(terms, settlement, price, is_open) fails :any_yield_fits
    return
  }

  (start, end) = purchase.period()
  analysis = bondyield.analyze(terms, settlement, price, is_open)
  expect analysis.accrued.days == purchase.accrual().0
  expect analysis.accrued.days_in_period == purchase.recipe.days(start, end)
  expect agrees(analysis.accrued.interest, purchase.accrued_interest())
  expect agrees(analysis.yield_to_maturity, yield)
  expect_same_risk(analysis, purchase.value(yield))
}

test "accrual, price, yield, duration and convexity agree with the model" (
  recipe: PurchaseRecipe,
  yield_pick: BasisPoints,
) {
  expect_to_agree(recipe.purchase(), F64(yield_pick - 200) / 10_000.0)
}

// Few generated purchases have no time left. That takes a last payment that's rolled back to
// settlement or before it, or a day that 30/360 doesn't count.
test "a bond's last days agree with the model, including those that have no time left" {
  var with_no_time_left = 0
  day_count = each(DayCount.all)
  accrues_through_settlement = each(false, true)
  for roll in Roll.all {
    for coupon_day in CouponDay.all {
      for first_month in 1..=12 {
        recipe = Recipe {
          ..one_period_bond,
          day_count,
          roll,
          coupon_day,
          first_month,
          accrues_through_settlement,
        }

        for days_left in 1..=4 {
          purchase = Purchase { recipe, settlement: shifted(recipe.regular_date(0), -days_left) }

          expect_to_agree(purchase, 0.06)
          if not purchase.has_time_left() { with_no_time_left += 1 }
        }
      }
    }
  }

  expect with_no_time_left > 0
}

// The prices at the highest and the lowest yield that a float can hold.
fn Purchase.lowest_price(self) -> F64 { @clean_price(F64.max_value()) }

fn Purchase.highest_price(self) -> F64 { @clean_price(F64(-@recipe.per_year()).nextafter(0.0)) }

// What the price tends to as the yield grows without end.
fn Purchase.limit_price(self) -> F64 { @clean_price(F64.infinity()) }

// Returns the range that's reported for a price that has no yield, and compares it with the
// model's.
fn Purchase.checked_reach(self, price: F64) -> Reach {
  found = bondyield.analyze(@terms(), @settlement, price, is_open) catch :no_yield(reach) {
    expect agrees(reach.lowest, @lowest_price()) and agrees(reach.highest, @highest_price())
    return reach
  }

  panic("{price} has the yield {found.yield_to_maturity}")
}

type PowerOfTen = Int where -8 <= it <= 8

test "a price outside the model's range is refused, with that range and its nearer end" (
  recipe: PurchaseRecipe,
  excess: PowerOfTen,
) {
  purchase = recipe.purchase()
  margin = 10.0.powi(excess)
  below = purchase.checked_reach(purchase.lowest_price() - margin)
  expect below.nearest == below.lowest

  too_high = purchase.highest_price() * (1.0 + margin)
  if too_high.is_finite() {
    above = purchase.checked_reach(too_high)
    expect above.nearest == above.highest
  }
}

test "a price that's within the tolerance of the range is solved, if it's above the limit" (
  recipe: PurchaseRecipe,
  width: PowerOfTen,
) {
  purchase = recipe.purchase()
  if not purchase.has_time_left() { return }

  terms = purchase.terms()
  tolerance = 10.0.powi(width)
  price = purchase.lowest_price() - tolerance / 2.0
  if price > purchase.limit_price() {
    analysis = bondyield.analyze(terms, purchase.settlement, price, is_open, tolerance)
    expect agrees(purchase.clean_price(analysis.yield_to_maturity), purchase.lowest_price())
  } else {
    expect bondyield.analyze(terms, purchase.settlement, price, is_open, tolerance) fails :no_yield(
      _
    )
  }
}

// 1 + yield / per_year is 2 to this power, and up to twice that.
type Doublings = Int where -53 <= it <= 1_020

test "the price of any yield, however extreme, is solved" (
  recipe: PurchaseRecipe,
  doublings: Doublings,
  fraction: u16,
) {
  purchase = recipe.purchase()
  terms = purchase.terms()
  growth = 2.0.powi(doublings) * (1.0 + F64(fraction) / 65_536.0)
  yield = (growth - 1.0) * F64(purchase.recipe.per_year())
  price = bondyield.price_at_yield(terms, purchase.settlement, yield, is_open) catch :overflow {
    F64.infinity()
  }

  expect agrees(price, purchase.clean_price(yield))
  if not price.is_finite() { return }

  analysis = bondyield.analyze(terms, purchase.settlement, price, is_open) catch problem {
    // NOTES.md gives these two reasons to refuse a price that has a yield.
    expect match problem {
      :any_yield_fits => not purchase.has_time_left()
      :no_yield(reach) => price == reach.lowest and agrees(price, purchase.limit_price())
      else => false
    }

    return
  }

  value = purchase.value(analysis.yield_to_maturity)
  expect agrees(value.price - purchase.accrued_interest(), price)
  expect_same_risk(analysis, value)
}

type PowerOfTwo = Int where -1_000 <= it <= 1_016

test "duration and convexity don't depend on how large the payments are" (
  recipe: PurchaseRecipe,
  doublings: PowerOfTwo,
) {
  purchase = recipe.purchase()
  if not purchase.has_time_left() { return }

  scale = 2.0.powi(doublings)
  usual = purchase.terms()
  terms = Terms { ..usual, coupon_rate: usual.coupon_rate * scale, redemption: 100.0 * scale }
  price = purchase.clean_price(0.25) * scale
  analysis = bondyield.analyze(terms, purchase.settlement, price, is_open, tolerance: 1e-9 * scale)
  expect_same_risk(analysis, purchase.value(0.25))
}

test "a buyer never pays more accrued interest than the coupon that they'll get" (recipe: Recipe) {
  terms = recipe.terms()
  for period in bondyield.coupon_schedule(terms, is_open) {
    for day in [period.start, shifted(period.start, 1), shifted(period.end, -1)] {
      expect 0.0 <= bondyield.accrued(terms, day, is_open).interest <= period.coupon
    }
  }
}

// Few generated purchases settle at a month's end, where 30/360 skips days and adds them.
test "on every day of a bond's life, the accrual agrees with the model, and never falls in a period" {
  recipe = Recipe {
    ..one_period_bond,
    frequency: :quarterly,
    day_count: each(DayCount.all),
    coupon_day: each(CouponDay.all),
    first_year: each(2027, 2028),
    first_month: each(2, 3),
    odd_first_period: 120,
    regular_periods: 1,
    accrues_through_settlement: true,
  }

  terms = recipe.terms()
  for period in bondyield.coupon_schedule(terms, is_open) {
    var so_far = 0.0
    for settlement in period.start.through(shifted(period.end, -1)) {
      owed = bondyield.accrued(terms, settlement, is_open)
      (days, interest) = Purchase { recipe, settlement }.accrual()
      expect owed.period == period and owed.days == days and agrees(owed.interest, interest)
      expect owed.interest > 0.0 and owed.interest >= so_far
      so_far = owed.interest
    }

    expect so_far == period.coupon
  }
}

// Whatever is passed, there's no panic, and an answer is made of usable numbers.
test "any terms at all get an answer or a refusal" (terms: Terms, settlement: Date, price: F64) {
  analysis = bondyield.analyze(terms, settlement, price, is_open) catch _ { return }
  expect analysis.yield_to_maturity.is_finite()
  expect analysis.modified_duration >= 0.0 and analysis.convexity >= 0.0
}

// Wholly random terms are mostly refused, and the model's bonds are short and recent. These are
// always valid, and run for up to 180 years from any date.
test "a bond of any era costs less at a higher yield, and its price gives its yield back" (
  issue: Date,
  extra_days: u16,
  day_pick: u16,
  frequency: Frequency,
  day_count: DayCount,
  coupon: BasisPoints,
  yield_pick: BasisPoints,
  accrues_through_settlement: Bool,
) {
  settlement = issue.plus_days(Int(day_pick) % (Int(extra_days) + 1)) else return
  maturity = issue.plus_days(Int(extra_days) + 30) else return
  terms = Terms {
    issue,
    maturity,
    coupon_rate: F64(coupon) / 10_000.0,
    frequency,
    day_count,
    roll: :unadjusted,
    accrues_through_settlement,
  }

  yield = F64(yield_pick - 200) / 10_000.0
  price = bondyield.price_at_yield(terms, settlement, yield, is_open)
  expect bondyield.price_at_yield(terms, settlement, yield + 0.0001, is_open) < price

  analysis = bondyield.analyze(terms, settlement, price, is_open)
  expect agrees(analysis.yield_to_maturity, yield)
  expect 0.0 <= analysis.accrued.interest <= analysis.accrued.period.coupon
  expect analysis.modified_duration > 0.0 and analysis.convexity > 0.0
}

type CallPrice = Int where 95 <= it <= 110
type NoticeDays = Int where 0 <= it <= 45

// Half of these are within a few days of a coupon date, where two payments can be rolled together.
data CallRecipe {
  period_pick: u8,
  day_pick: u16,
  is_near_coupon: Bool,
  price: CallPrice,
  is_continuous: Bool,
}

type CallRecipes = List<CallRecipe> where it.size <= 5

data CallableRecipe { plain: PurchaseRecipe, calls: CallRecipes, notice_days: NoticeDays }

fn CallableRecipe.purchase(self) -> Purchase {
  purchase = @plain.purchase()
  dates = purchase.recipe.dates()
  var calls = @calls.map(call => {
    days = if call.is_near_coupon { Int(call.day_pick) % 7 - 3 } else { Int(call.day_pick) % 366 }
    date = shifted(dates[Int(call.period_pick) % dates.size], days)
    Call { date, price: F64(call.price), is_continuous: call.is_continuous }
  })

  calls.retain(call => dates[0] < call.date < purchase.recipe.maturity())
  calls.sort_by(call => call.date)
  calls.dedup_by(call => call.date)
  Purchase { ..purchase, calls, notice_days: @notice_days }
}

data Repayment { date: Date, price: F64 }

// Asks of each day whether the latest call so far could take effect on it.
fn Purchase.repayments(self) -> List<Repayment> {
  dates = @recipe.dates()
  maturity = @at_maturity()
  var repayments = List<Repayment>(), used = Set<Date>()
  for waited, date in @settlement.through(shifted(maturity.date, -1)) {
    if waited == 0 or waited < @notice_days { continue }

    call = @calls.last_where(each => each.date <= date) else continue
    if not call.is_continuous and date != call.date { continue }

    tomorrow = shifted(date, 1)
    new_price = if tomorrow == maturity.date {
      maturity.price
    } else {
      @calls.first_where(each => each.date == tomorrow)?.price
    }

    rises_tomorrow = new_price is some(price) and price > call.price
    if not used.has(call.date) or dates.has(date) or rises_tomorrow {
      repayments.push(Repayment { date, price: call.price })
    }

    used.add(call.date)
  }

  repayments.push(maturity)
  repayments
}

// The issue date, and then every coupon date up to this one.
fn Purchase.dates_until(self, date: Date) -> List<Date> {
  @recipe.dates().filter(each => each <= date)
}

fn Purchase.unfinished_interest(self, date: Date) -> F64 {
  @recipe.interest(@dates_until(date).last() else panic("it's after issue"), date)
}

fn Purchase.value_to(self, repayment: Repayment, yield: F64) -> Value {
  var dates = @dates_until(repayment.date)
  dates.push_unique(repayment.date)

  var payments = List<Payment>()
  for i in 1..dates.size {
    if dates[i] <= @settlement { continue }

    amount = @recipe.interest(dates[i - 1], dates[i])
      + if i == dates.size - 1 { repayment.price } else { 0.0 }

    // An extreme yield would make an empty payment zero times infinity.
    if amount > 0.0 {
      payments.push(Payment { amount, years: @recipe.years_to_payment(@settlement, dates[i]) })
    }
  }

  @recipe.value(payments, yield)
}

fn Purchase.clean_price_to(self, repayment: Repayment, yield: F64) -> F64 {
  @value_to(repayment, yield).price - @accrued_interest()
}

// Returns the lowest price.
fn Purchase.checked_price_to_worst(self, yield: F64) -> F64 {
  priced = bondyield.price_to_worst(@terms(), @settlement, yield, is_open)
  repayments = @repayments()
  expect priced.endings.map(each => Repayment { date: each.ending.date, price: each.ending.price })
    == repayments
  for i, each in priced.endings {
    expect each.ending.payment_date == @recipe.paid_on(each.ending.date)
    expect agrees(each.ending.interest, @unfinished_interest(each.ending.date))
    expect agrees(each.clean_price, @clean_price_to(repayments[i], yield))
  }

  expect priced.clean_price == priced.endings.map(each => each.clean_price).min()
  expect priced.worst
    == priced.endings.last_where(each => each.clean_price - priced.clean_price <= 1e-9)?.ending
  priced.clean_price
}

// The price is the lowest at `yield`, so no ending can be worse, and the request can't fail unless
// the ending that gave it has no time left.
fn Purchase.expect_to_agree_to_worst(self, yield: F64) {
  price = @checked_price_to_worst(yield)
  repayments = @repayments()
  has_no_time = repayments.map(each => @value_to(each, 0.0).duration < 1e-11)
  found = bondyield.yield_to_worst(
    @terms(),
    @settlement,
    price,
    is_open,
  ) catch :unsolved_ending(date, _) {
    expect repayments.find_where(each => each.date == date) is some(i) and has_no_time[i]
    return
  }

  expect found.endings.map(each => each.ending.date) == repayments.map(each => each.date)
  expect found.accrued == bondyield.accrued(@recipe.terms(), @settlement, is_open)
  for i, each in found.endings {
    :solved(solution) = each.outcome else continue
    value = @value_to(repayments[i], solution.yield)
    expect found.yield <= solution.yield
    expect agrees(value.price - @accrued_interest(), price)
    expect has_same_digits(solution.modified_duration, value.duration)
    expect has_same_digits(solution.convexity, value.convexity)
  }

  if not has_no_time.has(true) { expect agrees(found.yield, yield) }
  expect (@checked_price_to_worst(found.yield) - price).abs() <= 1e-9

  worst = repayments.last_where(each => (@clean_price_to(each, found.yield) - price).abs() <= 1e-9)
    else panic("the yield to worst reprices no ending")
  value = @value_to(worst, found.yield)
  expect found.worst.date == worst.date
  expect agrees(found.modified_duration, value.duration)
    and agrees(found.convexity, value.convexity)
}

test "the endings, and the price and the yield to each and to worst, agree with the model" (
  recipe: CallableRecipe,
  yield_pick: BasisPoints,
) {
  recipe.purchase().expect_to_agree_to_worst(F64(yield_pick - 200) / 10_000.0)
}

test "the endings agree with the model at any redemption" (
  recipe: CallableRecipe,
  redemption: CallPrice,
) {
  Purchase { ..recipe.purchase(), redemption: F64(redemption) }.expect_to_agree_to_worst(0.06)
}

// Few generated calls are rolled to the same day as a coupon, or back to settlement.
test "a call within days of both settlement and a coupon agrees with the model" {
  recipe = Recipe {
    ..one_period_bond,
    day_count: each(DayCount.all),
    roll: each(Roll.all),
    coupon_day: each(CouponDay.twenty_ninth, :month_end),
    first_month: each(1, 2, 5),
    odd_first_period: 100,
    regular_periods: 1,
    accrues_through_settlement: each(false, true),
  }

  coupon_date = recipe.regular_date(0)
  for days_left in 1..=3 {
    for days_on in -2..=2 {
      settlement = shifted(coupon_date, -days_left)
      call = Call { date: shifted(coupon_date, days_on), price: 99.0, is_continuous: false }
      Purchase { recipe, settlement, calls: [call], notice_days: 0 }.expect_to_agree_to_worst(0.06)
    }
  }
}

// Far from par, a call that's days away has no yield.
test "at any price, no ending is worth less at the yield to worst than the buyer pays" (
  recipe: CallableRecipe,
  price_pick: u8,
) {
  purchase = recipe.purchase()
  terms = purchase.terms()
  price = F64(price_pick)
  found = bondyield.yield_to_worst(
    terms, purchase.settlement, price, is_open,
  ) catch :unsolved_ending(_, reason) {
    expect reason is :no_yield(_) | :any_yield_fits
    return
  }

  priced = bondyield.price_to_worst(terms, purchase.settlement, found.yield, is_open)
  expect (priced.clean_price - price).abs() <= 1e-9
  for i, each in found.endings {
    yield = each.outcome.yield() else continue
    repriced = bondyield.price_to_worst(terms, purchase.settlement, yield, is_open).endings[i]
    expect found.yield <= yield and (repriced.clean_price - price).abs() <= 1e-9
  }
}

// Every day that the bond could be repaid on, whether or not it's an ending.
fn Purchase.possible_repayments(self) -> List<Repayment> {
  maturity = @at_maturity()
  var repayments = List<Repayment>()
  for waited, date in @settlement.through(shifted(maturity.date, -1)) {
    call = @calls.last_where(each => each.date <= date) else continue
    if waited > 0 and waited >= @notice_days and (call.is_continuous or date == call.date) {
      repayments.push(Repayment { date, price: call.price })
    }
  }

  repayments.push(maturity)
  repayments
}

// This doesn't ask which days are endings. It values a twin that can only be called on that day.
test "an issuer who calls on the last day before the price rises can't beat the worst" (
  recipe: CallableRecipe,
  redemption: CallPrice,
  yield_pick: BasisPoints,
) {
  purchase = Purchase { ..recipe.purchase(), redemption: F64(redemption) }
  terms = purchase.terms()
  day = purchase.settlement
  yield = F64(yield_pick - 200) / 10_000.0
  price = bondyield.price_to_worst(terms, day, yield, is_open).clean_price

  possible = purchase.possible_repayments()
  for i in 1..possible.size {
    last = possible[i - 1]
    if possible[i].price <= last.price { continue }

    twin = Terms {
      ..terms,
      calls: [Call { date: last.date, price: last.price, is_continuous: false }],
    }

    expect price <= bondyield.price_to_worst(twin, day, yield, is_open).clean_price

    // An ending that has no time left has no yield, and can fail the request.
    found = bondyield.yield_to_worst(terms, day, price, is_open) catch :unsolved_ending(_, _) {
      continue
    }

    expect found.yield <= bondyield.yield_to_worst(twin, day, price, is_open).yield
  }
}

test "with no calls, the answers to worst are exactly those to maturity" (
  recipe: PurchaseRecipe,
  price_pick: u8,
) {
  purchase = recipe.purchase()
  terms = purchase.terms()
  settlement = purchase.settlement
  price = F64(price_pick)
  analysis = bondyield.analyze(terms, settlement, price, is_open) catch problem {
    expect bondyield.yield_to_worst(
      terms, settlement, price, is_open,
    ) fails Problem.unsolved_ending(terms.maturity, problem)
    return
  }

  found = bondyield.yield_to_worst(terms, settlement, price, is_open)
  expect found.yield == analysis.yield_to_maturity and found.accrued == analysis.accrued
  expect found.modified_duration == analysis.modified_duration
  expect found.convexity == analysis.convexity
  expect bondyield.price_to_worst(terms, settlement, found.yield, is_open).clean_price
    == bondyield.price_at_yield(terms, settlement, found.yield, is_open)
}

// What the four requests to maturity return or fail with.
fn answers_to_maturity(terms: Terms, settlement: Date) -> List<Text> {
  [
    "{bondyield.coupon_schedule(terms, is_open)}",
    "{bondyield.accrued(terms, settlement, is_open)}",
    "{bondyield.price_at_yield(terms, settlement, 0.07, is_open)}",
    "{bondyield.analyze(terms, settlement, 99.0, is_open)}" catch problem { "{problem}" },
  ]
}

test "the requests to maturity ignore any calls and any notice period" (
  recipe: PurchaseRecipe,
  calls: List<Call>,
  notice_days: Int,
) {
  purchase = recipe.purchase()
  terms = purchase.terms()
  expect answers_to_maturity(Terms { ..terms, calls, notice_days }, purchase.settlement)
    == answers_to_maturity(terms, purchase.settlement)
}

test "accruing through settlement takes the extra interest off each price, and moves nothing else" (
  recipe: CallableRecipe,
) {
  purchase = recipe.purchase()
  terms = purchase.terms()
  without = Terms { ..terms, accrues_through_settlement: false }
  through = Terms { ..terms, accrues_through_settlement: true }
  expect bondyield.coupon_schedule(through, is_open) == bondyield.coupon_schedule(without, is_open)

  day = purchase.settlement
  usual = bondyield.accrued(without, day, is_open)
  owed = bondyield.accrued(through, day, is_open)
  expect owed.period == usual.period and owed.days_in_period == usual.days_in_period

  extra = owed.interest - usual.interest
  expect extra >= 0.0
  expect agrees(
    bondyield.price_at_yield(through, day, 0.07, is_open) + extra,
    bondyield.price_at_yield(without, day, 0.07, is_open),
  )

  usual_prices = bondyield.price_to_worst(without, day, 0.07, is_open).endings
  prices = bondyield.price_to_worst(through, day, 0.07, is_open).endings
  expect prices.map(each => each.ending) == usual_prices.map(each => each.ending)
  for i, each in prices {
    expect agrees(each.clean_price + extra, usual_prices[i].clean_price)
  }
}

// These terms can be called at 100 on each day after settlement. Their coupon is too small
// to show in a price, so at a given yield, the price to an ending only depends on the time to it.
fn Purchase.with_daily_calls(self) -> Terms {
  terms = @terms()
  days = @settlement.through(terms.maturity).filter(day => @settlement < day < terms.maturity)
  Terms {
    ..terms,
    coupon_rate: terms.coupon_rate * 1e-30,
    calls: days.map(date => Call { date, price: 100.0, is_continuous: false }),
    notice_days: 0,
  }
}

fn prices_to_endings(terms: Terms, settlement: Date) -> List<F64> {
  bondyield.price_to_worst(terms, settlement, 0.05, is_open).endings.map(each => each.clean_price)
}

// Few generated bonds have a period that ends where 30/360 skips days or adds them. These do, and
// their odd periods start and end near such days too.
fn each_month_end_purchase() -> Purchase {
  recipe = Recipe {
    ..one_period_bond,
    frequency: :quarterly,
    coupon: each(0, 500),
    roll: each(Roll.following, :preceding, :unadjusted),
    coupon_day: each(CouponDay.all),
    first_year: each(2027, 2028),
    first_month: each(2, 8, 11),
    odd_first_period: 28,
    regular_periods: 1,
    odd_last_period: 92,
  }

  Purchase { recipe, settlement: shifted(recipe.regular_date(0), -4) }
}

test "under 30/360, the time to each day near a month's end agrees with the model" {
  purchase = each_month_end_purchase()
  priced = bondyield.price_to_worst(purchase.with_daily_calls(), purchase.settlement, 0.05, is_open)
  for each in priced.endings {
    if 2 < each.ending.date.day < 27 { continue }

    years = purchase.recipe.years_to_payment(purchase.settlement, each.ending.date)
    expect agrees(each.clean_price, 100.0 / 1.0125.pow(4.0 * years))
  }
}

// The rest of these tests don't use the model's times.
fn Purchase.expect_time_to_move_forward(self) {
  prices = prices_to_endings(@with_daily_calls(), @settlement)
  for i in 1..prices.size { expect prices[i] <= prices[i - 1] }
}

test "a later payment is never less time away than an earlier one" (recipe: PurchaseRecipe) {
  recipe.purchase().expect_time_to_move_forward()
}

test "time moves forward across month ends" {
  each_month_end_purchase().expect_time_to_move_forward()
}

// The twin has the same coupon cycle, and only regular periods, from before issue to past maturity.
fn Purchase.expect_odd_periods_not_to_matter(self) {
  terms = Terms { ..@with_daily_calls(), coupon_rate: 0.0 }
  twin = Terms {
    ..terms,
    issue: @recipe.regular_date(-8),
    maturity: @recipe.regular_date(20),
    first_coupon: none,
    last_coupon: none,
    coupon_day: @recipe.coupon_day.day,
    calls: terms.calls + [Call { date: terms.maturity, price: 100.0, is_continuous: false }],
  }

  twin_prices = prices_to_endings(twin, @settlement)
  for i, price in prices_to_endings(terms, @settlement) { expect price == twin_prices[i] }
}

test "a zero-coupon bond's odd periods don't change the time to any payment" (
  recipe: PurchaseRecipe,
) {
  recipe.purchase().expect_odd_periods_not_to_matter()
}

test "nor do those that end near a month's end" {
  each_month_end_purchase().expect_odd_periods_not_to_matter()
}
