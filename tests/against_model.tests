// Tests the package on generated bonds.

import bondyield { Analysis, Call, DayCount, Frequency, Problem, Reach, Roll, Terms }
import time { Date }
import /src/samples { agrees }
import ./generators {
  CallPrice, CallableRecipe, PurchaseRecipe, each_month_end_purchase, one_period_bond,
  with_daily_calls,
}
import ./model {
  BasisPoints, Bond, CouponDay, DaysInStub, Purchase, Repayment, Value, is_open, shifted,
}

// This compares ten digits however small the numbers are, until floats begin to lose digits.
fn has_same_digits(a: F64, b: F64) -> Bool { (a - b).abs() <= 1e-10 * b.abs() + 1e-310 }

fn expect_same_risk(analysis: Analysis, value: Value) {
  expect has_same_digits(analysis.modified_duration, value.duration)
  expect has_same_digits(analysis.convexity, value.convexity)
}

test "the schedule agrees with the model" (bond: Bond) {
  dates = bond.dates()
  periods = bondyield.coupon_schedule(bond.terms(), is_open)
  expect periods.size == dates.size - 1
  for i, period in periods {
    expect period.start == dates[i] and period.end == dates[i + 1]
    expect period.payment_date == bond.paid_on(period.end)
    expect agrees(period.coupon, bond.interest(period.start, period.end))
  }
}

// Few generated bonds have a date that February cuts short, so this tries every month and day.
test "coupon dates are inferred as the model has them, for every short bond" {
  shape = Bond {
    ..one_period_bond,
    frequency: each(Frequency.all),
    first_year: each(2027, 2028),
    first_month: each(1..=12),
    coupon_day: each(CouponDay.all),
  }

  odd_periods: List<DaysInStub?> = [none, 5, 400]
  for regular_periods in 0..=4 {
    for odd_first_period in odd_periods {
      for odd_last_period in odd_periods {
        bond = Bond { ..shape, regular_periods, odd_first_period, odd_last_period }
        periods = bondyield.coupon_schedule(bond.terms(), is_open)
        expect periods.map(period => period.end) == bond.dates()[1..]
      }
    }
  }
}

// Few generated purchases settle at a month's end, where 30/360 skips days and adds them.
test "on every day of a bond's life, the accrual agrees with the model, and never falls in a period" {
  bond = Bond {
    ..one_period_bond,
    frequency: :quarterly,
    day_count: each(DayCount.all),
    coupon_day: each(CouponDay.all),
    first_year: each(2027, 2028),
    first_month: each(2, 3),
    odd_first_period: 120,
    regular_periods: 1,
    accrues_through_settlement: true,
  }

  terms = bond.terms()
  for period in bondyield.coupon_schedule(terms, is_open) {
    var so_far = 0.0
    for settlement in period.start.through(shifted(period.end, -1)) {
      owed = bondyield.accrued(terms, settlement, is_open)
      (days, interest) = Purchase { bond, settlement }.accrual()
      expect owed.period == period and owed.days == days and agrees(owed.interest, interest)
      expect owed.interest > 0.0 and owed.interest >= so_far
      so_far = owed.interest
    }

    expect so_far == period.coupon
  }
}

fn expect_to_agree(purchase: Purchase, yield: F64) {
  terms = purchase.terms()
  settlement = purchase.settlement
  price = purchase.clean_price(yield)
  expect agrees(bondyield.price_at_yield(terms, settlement, yield, is_open), price)
  if not purchase.has_time_left() {
    expect bondyield.analyze(terms, settlement, price, is_open) fails :any_yield_fits
    return
  }

  (start, end) = purchase.period()
  analysis = bondyield.analyze(terms, settlement, price, is_open)
  expect analysis.accrued.days == purchase.accrual().0
  expect analysis.accrued.days_in_period == purchase.bond.days(start, end)
  expect agrees(analysis.accrued.interest, purchase.accrued_interest())
  expect agrees(analysis.yield_to_maturity, yield)
  expect_same_risk(analysis, purchase.value(yield))
}

test "accrual, price, yield, duration and convexity agree with the model" (
  recipe: PurchaseRecipe,
  yield_pick: BasisPoints,
) {
  expect_to_agree(recipe.purchase(), F64(yield_pick - 200) / 10_000.0)
}

// Few generated purchases have no time left. That takes a last payment that's rolled back to
// settlement or before it, or a day that 30/360 doesn't count.
test "a bond's last days agree with the model, including those that have no time left" {
  var with_no_time_left = 0
  day_count = each(DayCount.all)
  accrues_through_settlement = each(false, true)
  for roll in Roll.all {
    for coupon_day in CouponDay.all {
      for first_month in 1..=12 {
        bond = Bond {
          ..one_period_bond,
          day_count,
          roll,
          coupon_day,
          first_month,
          accrues_through_settlement,
        }

        for days_left in 1..=4 {
          purchase = Purchase { bond, settlement: shifted(bond.regular_date(0), -days_left) }

          expect_to_agree(purchase, 0.06)
          if not purchase.has_time_left() { with_no_time_left += 1 }
        }
      }
    }
  }

  expect with_no_time_left > 0
}

// Returns the range that's reported for a price that has no yield, and compares it with the
// model's.
fn Purchase.checked_reach(self, price: F64) -> Reach {
  found = bondyield.analyze(@terms(), @settlement, price, is_open) catch :no_yield(reach) {
    expect agrees(reach.lowest, @lowest_price()) and agrees(reach.highest, @highest_price())
    return reach
  }

  panic("{price} has the yield {found.yield_to_maturity}")
}

type PowerOfTen = Int where -8 <= it <= 8

test "a price outside the model's range is refused, with that range and its nearer end" (
  recipe: PurchaseRecipe,
  excess: PowerOfTen,
) {
  purchase = recipe.purchase()
  margin = 10.0.powi(excess)
  below = purchase.checked_reach(purchase.lowest_price() - margin)
  expect below.nearest == below.lowest

  too_high = purchase.highest_price() * (1.0 + margin)
  if too_high.is_finite() {
    above = purchase.checked_reach(too_high)
    expect above.nearest == above.highest
  }
}

test "a price that's within the tolerance of the range is solved, if it's above the limit" (
  recipe: PurchaseRecipe,
  width: PowerOfTen,
) {
  purchase = recipe.purchase()
  if not purchase.has_time_left() { return }

  terms = purchase.terms()
  tolerance = 10.0.powi(width)
  price = purchase.lowest_price() - tolerance / 2.0
  if price > purchase.limit_price() {
    analysis = bondyield.analyze(terms, purchase.settlement, price, is_open, tolerance)
    expect agrees(purchase.clean_price(analysis.yield_to_maturity), purchase.lowest_price())
  } else {
    expect bondyield.analyze(terms, purchase.settlement, price, is_open, tolerance) fails :no_yield(
      _
    )
  }
}

// 1 + yield / per_year is 2 to this power, and up to twice that.
type Doublings = Int where -53 <= it <= 1_020

test "the price of any yield, however extreme, is solved" (
  recipe: PurchaseRecipe,
  doublings: Doublings,
  fraction: u16,
) {
  purchase = recipe.purchase()
  terms = purchase.terms()
  growth = 2.0.powi(doublings) * (1.0 + F64(fraction) / 65_536.0)
  yield = (growth - 1.0) * F64(purchase.bond.per_year())
  price = bondyield.price_at_yield(terms, purchase.settlement, yield, is_open) catch :overflow {
    F64.infinity()
  }

  expect agrees(price, purchase.clean_price(yield))
  if not price.is_finite() { return }

  analysis = bondyield.analyze(terms, purchase.settlement, price, is_open) catch problem {
    // NOTES.md gives these two reasons to refuse a price that has a yield.
    expect match problem {
      :any_yield_fits => not purchase.has_time_left()
      :no_yield(reach) => price == reach.lowest and agrees(price, purchase.limit_price())
      else => false
    }

    return
  }

  value = purchase.value(analysis.yield_to_maturity)
  expect agrees(value.price - purchase.accrued_interest(), price)
  expect_same_risk(analysis, value)
}

type PowerOfTwo = Int where -1_000 <= it <= 1_016

test "duration and convexity don't depend on how large the payments are" (
  recipe: PurchaseRecipe,
  doublings: PowerOfTwo,
) {
  purchase = recipe.purchase()
  if not purchase.has_time_left() { return }

  scale = 2.0.powi(doublings)
  usual = purchase.terms()
  terms = Terms { ..usual, coupon_rate: usual.coupon_rate * scale, redemption: 100.0 * scale }
  price = purchase.clean_price(0.25) * scale
  analysis = bondyield.analyze(terms, purchase.settlement, price, is_open, tolerance: 1e-9 * scale)
  expect_same_risk(analysis, purchase.value(0.25))
}

// Returns the lowest price.
fn Purchase.checked_price_to_worst(self, yield: F64) -> F64 {
  priced = bondyield.price_to_worst(@terms(), @settlement, yield, is_open)
  repayments = @repayments()
  expect priced.endings.map(each => Repayment { date: each.ending.date, price: each.ending.price })
    == repayments
  for i, each in priced.endings {
    expect each.ending.payment_date == @bond.paid_on(each.ending.date)
    expect agrees(each.ending.interest, @unfinished_interest(each.ending.date))
    expect agrees(each.clean_price, @clean_price_to(repayments[i], yield))
  }

  expect priced.clean_price == priced.endings.map(each => each.clean_price).min()
  expect priced.worst
    == priced.endings.last_where(each => each.clean_price - priced.clean_price <= 1e-9)?.ending
  priced.clean_price
}

// The price is the lowest at `yield`, so no ending can be worse, and the request can't fail unless
// the ending that gave it has no time left.
fn Purchase.expect_to_agree_to_worst(self, yield: F64) {
  price = @checked_price_to_worst(yield)
  repayments = @repayments()
  has_no_time = repayments.map(each => @value_to(each, 0.0).duration < 1e-11)
  found = bondyield.yield_to_worst(
    @terms(),
    @settlement,
    price,
    is_open,
  ) catch :unsolved_ending(date, _) {
    expect repayments.find_where(each => each.date == date) is some(i) and has_no_time[i]
    return
  }

  expect found.endings.map(each => each.ending.date) == repayments.map(each => each.date)
  expect found.accrued == bondyield.accrued(@bond.terms(), @settlement, is_open)
  for i, each in found.endings {
    :solved(solution) = each.outcome else continue
    value = @value_to(repayments[i], solution.yield)
    expect found.yield <= solution.yield
    expect agrees(value.price - @accrued_interest(), price)
    expect has_same_digits(solution.modified_duration, value.duration)
    expect has_same_digits(solution.convexity, value.convexity)
  }

  if not has_no_time.has(true) { expect agrees(found.yield, yield) }
  expect (@checked_price_to_worst(found.yield) - price).abs() <= 1e-9

  worst = repayments.last_where(each => (@clean_price_to(each, found.yield) - price).abs() <= 1e-9)
    else panic("the yield to worst reprices no ending")
  value = @value_to(worst, found.yield)
  expect found.worst.date == worst.date
  expect agrees(found.modified_duration, value.duration)
    and agrees(found.convexity, value.convexity)
}

test "the endings, and the price and the yield to each and to worst, agree with the model" (
  recipe: CallableRecipe,
  yield_pick: BasisPoints,
) {
  recipe.purchase().expect_to_agree_to_worst(F64(yield_pick - 200) / 10_000.0)
}

test "the endings agree with the model at any redemption" (
  recipe: CallableRecipe,
  redemption: CallPrice,
) {
  Purchase { ..recipe.purchase(), redemption: F64(redemption) }.expect_to_agree_to_worst(0.06)
}

// Few generated calls are rolled to the same day as a coupon, or back to settlement.
test "a call within days of both settlement and a coupon agrees with the model" {
  bond = Bond {
    ..one_period_bond,
    day_count: each(DayCount.all),
    roll: each(Roll.all),
    coupon_day: each(CouponDay.twenty_ninth, :month_end),
    first_month: each(1, 2, 5),
    odd_first_period: 100,
    regular_periods: 1,
    accrues_through_settlement: each(false, true),
  }

  coupon_date = bond.regular_date(0)
  for days_left in 1..=3 {
    for days_on in -2..=2 {
      settlement = shifted(coupon_date, -days_left)
      call = Call { date: shifted(coupon_date, days_on), price: 99.0, is_continuous: false }
      Purchase { bond, settlement, calls: [call], notice_days: 0 }.expect_to_agree_to_worst(0.06)
    }
  }
}

test "under 30/360, the time to each day near a month's end agrees with the model" {
  purchase = each_month_end_purchase()
  priced = bondyield.price_to_worst(with_daily_calls(purchase), purchase.settlement, 0.05, is_open)
  for each in priced.endings {
    if 2 < each.ending.date.day < 27 { continue }

    years = purchase.bond.years_to_payment(purchase.settlement, each.ending.date)
    expect agrees(each.clean_price, 100.0 / 1.0125.pow(4.0 * years))
  }
}

test "a buyer never pays more accrued interest than the coupon that they'll get" (bond: Bond) {
  terms = bond.terms()
  for period in bondyield.coupon_schedule(terms, is_open) {
    for day in [period.start, shifted(period.start, 1), shifted(period.end, -1)] {
      expect 0.0 <= bondyield.accrued(terms, day, is_open).interest <= period.coupon
    }
  }
}

// Whatever is passed, there's no panic, and an answer is made of usable numbers.
test "any terms at all get an answer or a refusal" (terms: Terms, settlement: Date, price: F64) {
  analysis = bondyield.analyze(terms, settlement, price, is_open) catch _ { return }
  expect analysis.yield_to_maturity.is_finite()
  expect analysis.modified_duration >= 0.0 and analysis.convexity >= 0.0
}

// Wholly random terms are mostly refused, and the model's bonds are short and recent. These are
// always valid, and run for up to 180 years from any date.
test "a bond of any era costs less at a higher yield, and its price gives its yield back" (
  issue: Date,
  extra_days: u16,
  day_pick: u16,
  frequency: Frequency,
  day_count: DayCount,
  coupon: BasisPoints,
  yield_pick: BasisPoints,
  accrues_through_settlement: Bool,
) {
  settlement = issue.plus_days(Int(day_pick) % (Int(extra_days) + 1)) else return
  maturity = issue.plus_days(Int(extra_days) + 30) else return
  terms = Terms {
    issue,
    maturity,
    coupon_rate: F64(coupon) / 10_000.0,
    frequency,
    day_count,
    roll: :unadjusted,
    accrues_through_settlement,
  }

  yield = F64(yield_pick - 200) / 10_000.0
  price = bondyield.price_at_yield(terms, settlement, yield, is_open)
  expect bondyield.price_at_yield(terms, settlement, yield + 0.0001, is_open) < price

  analysis = bondyield.analyze(terms, settlement, price, is_open)
  expect agrees(analysis.yield_to_maturity, yield)
  expect 0.0 <= analysis.accrued.interest <= analysis.accrued.period.coupon
  expect analysis.modified_duration > 0.0 and analysis.convexity > 0.0
}

// Far from par, a call that's days away has no yield.
test "at any price, no ending is worth less at the yield to worst than the buyer pays" (
  recipe: CallableRecipe,
  price_pick: u8,
) {
  purchase = recipe.purchase()
  terms = purchase.terms()
  price = F64(price_pick)
  found = bondyield.yield_to_worst(
    terms, purchase.settlement, price, is_open,
  ) catch :unsolved_ending(_, reason) {
    expect reason is :no_yield(_) | :any_yield_fits
    return
  }

  priced = bondyield.price_to_worst(terms, purchase.settlement, found.yield, is_open)
  expect (priced.clean_price - price).abs() <= 1e-9
  for i, each in found.endings {
    yield = each.outcome.yield() else continue
    repriced = bondyield.price_to_worst(terms, purchase.settlement, yield, is_open).endings[i]
    expect found.yield <= yield and (repriced.clean_price - price).abs() <= 1e-9
  }
}

// Every day that the bond could be repaid on, whether or not it's an ending. This shares
// nothing with the model's list of endings on purpose.
fn Purchase.possible_repayments(self) -> List<Repayment> {
  maturity = @at_maturity()
  var repayments = List<Repayment>()
  for waited, date in @settlement.through(shifted(maturity.date, -1)) {
    call = @calls.last_where(each => each.date <= date) else continue
    if waited > 0 and waited >= @notice_days and (call.is_continuous or date == call.date) {
      repayments.push(Repayment { date, price: call.price })
    }
  }

  repayments.push(maturity)
  repayments
}

// This doesn't ask which days are endings. It values a twin that can only be called on that day.
test "an issuer who calls on the last day before the price rises can't beat the worst" (
  recipe: CallableRecipe,
  redemption: CallPrice,
  yield_pick: BasisPoints,
) {
  purchase = Purchase { ..recipe.purchase(), redemption: F64(redemption) }
  terms = purchase.terms()
  day = purchase.settlement
  yield = F64(yield_pick - 200) / 10_000.0
  price = bondyield.price_to_worst(terms, day, yield, is_open).clean_price

  possible = purchase.possible_repayments()
  for i in 1..possible.size {
    last = possible[i - 1]
    if possible[i].price <= last.price { continue }

    twin = Terms {
      ..terms,
      calls: [Call { date: last.date, price: last.price, is_continuous: false }],
    }

    expect price <= bondyield.price_to_worst(twin, day, yield, is_open).clean_price

    // An ending that has no time left has no yield, and can fail the request.
    found = bondyield.yield_to_worst(terms, day, price, is_open) catch :unsolved_ending(_, _) {
      continue
    }

    expect found.yield <= bondyield.yield_to_worst(twin, day, price, is_open).yield
  }
}

test "with no calls, the answers to worst are exactly those to maturity" (
  recipe: PurchaseRecipe,
  price_pick: u8,
) {
  purchase = recipe.purchase()
  terms = purchase.terms()
  settlement = purchase.settlement
  price = F64(price_pick)
  analysis = bondyield.analyze(terms, settlement, price, is_open) catch problem {
    expect bondyield.yield_to_worst(
      terms, settlement, price, is_open,
    ) fails Problem.unsolved_ending(terms.maturity, problem)
    return
  }

  found = bondyield.yield_to_worst(terms, settlement, price, is_open)
  expect found.yield == analysis.yield_to_maturity and found.accrued == analysis.accrued
  expect found.modified_duration == analysis.modified_duration
  expect found.convexity == analysis.convexity
  expect bondyield.price_to_worst(terms, settlement, found.yield, is_open).clean_price
    == bondyield.price_at_yield(terms, settlement, found.yield, is_open)
}

// What the four requests to maturity return or fail with.
fn answers_to_maturity(terms: Terms, settlement: Date) -> List<Text> {
  [
    "{bondyield.coupon_schedule(terms, is_open)}",
    "{bondyield.accrued(terms, settlement, is_open)}",
    "{bondyield.price_at_yield(terms, settlement, 0.07, is_open)}",
    "{bondyield.analyze(terms, settlement, 99.0, is_open)}" catch problem { "{problem}" },
  ]
}

test "the requests to maturity ignore any calls and any notice period" (
  recipe: PurchaseRecipe,
  calls: List<Call>,
  notice_days: Int,
) {
  purchase = recipe.purchase()
  terms = purchase.terms()
  expect answers_to_maturity(Terms { ..terms, calls, notice_days }, purchase.settlement)
    == answers_to_maturity(terms, purchase.settlement)
}

test "accruing through settlement takes the extra interest off each price, and moves nothing else" (
  recipe: CallableRecipe,
) {
  purchase = recipe.purchase()
  terms = purchase.terms()
  without = Terms { ..terms, accrues_through_settlement: false }
  through = Terms { ..terms, accrues_through_settlement: true }
  expect bondyield.coupon_schedule(through, is_open) == bondyield.coupon_schedule(without, is_open)

  day = purchase.settlement
  usual = bondyield.accrued(without, day, is_open)
  owed = bondyield.accrued(through, day, is_open)
  expect owed.period == usual.period and owed.days_in_period == usual.days_in_period

  extra = owed.interest - usual.interest
  expect extra >= 0.0
  expect agrees(
    bondyield.price_at_yield(through, day, 0.07, is_open) + extra,
    bondyield.price_at_yield(without, day, 0.07, is_open),
  )

  usual_prices = bondyield.price_to_worst(without, day, 0.07, is_open).endings
  prices = bondyield.price_to_worst(through, day, 0.07, is_open).endings
  expect prices.map(each => each.ending) == usual_prices.map(each => each.ending)
  for i, each in prices {
    expect agrees(each.clean_price + extra, usual_prices[i].clean_price)
  }
}

fn prices_to_endings(terms: Terms, settlement: Date) -> List<F64> {
  bondyield.price_to_worst(terms, settlement, 0.05, is_open).endings.map(each => each.clean_price)
}

fn Purchase.expect_time_to_move_forward(self) {
  prices = prices_to_endings(with_daily_calls(self), @settlement)
  for i in 1..prices.size { expect prices[i] <= prices[i - 1] }
}

test "a later payment is never less time away than an earlier one" (recipe: PurchaseRecipe) {
  recipe.purchase().expect_time_to_move_forward()
}

test "a later payment is never less time away across a month's end" {
  each_month_end_purchase().expect_time_to_move_forward()
}

// The twin has the same coupon cycle, and only regular periods, from before issue to past maturity.
fn Purchase.expect_odd_periods_not_to_matter(self) {
  terms = Terms { ..with_daily_calls(self), coupon_rate: 0.0 }
  twin = Terms {
    ..terms,
    issue: @bond.regular_date(-8),
    maturity: @bond.regular_date(20),
    first_coupon: none,
    last_coupon: none,
    coupon_day: @bond.coupon_day.day,
    calls: terms.calls + [Call { date: terms.maturity, price: 100.0, is_continuous: false }],
  }

  twin_prices = prices_to_endings(twin, @settlement)
  for i, price in prices_to_endings(terms, @settlement) { expect price == twin_prices[i] }
}

test "a zero-coupon bond's odd periods don't change the time to any payment" (
  recipe: PurchaseRecipe,
) {
  recipe.purchase().expect_odd_periods_not_to_matter()
}

test "a zero-coupon bond's odd periods don't change its times near a month's end" {
  each_month_end_purchase().expect_odd_periods_not_to_matter()
}
