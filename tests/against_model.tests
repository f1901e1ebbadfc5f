// Compares the package with the model in model.tests, on generated bonds.

import bondyield { Analysis, Call, DayCount, Frequency, Reach, Roll, Terms }
import /src/samples { agrees }
import ./generators {
  CallPrice, CallableRecipe, PurchaseRecipe, each_month_end_purchase, one_period_bond,
  with_daily_calls,
}
import ./model {
  BasisPoints, Bond, CouponDay, DaysInStub, Purchase, Repayment, Value, is_open, shifted,
}

// This compares ten digits however small the numbers are, until floats begin to lose digits.
fn has_same_digits(a: F64, b: F64) -> Bool { (a - b).abs() <= 1e-10 * b.abs() + 1e-310 }

fn expect_same_risk(analysis: Analysis, value: Value) {
  expect has_same_digits(analysis.modified_duration, value.duration)
  expect has_same_digits(analysis.convexity, value.convexity)
}

test "the schedule agrees with the model" (bond: Bond) {
  dates = bond.dates()
  periods = bondyield.coupon_schedule(bond.terms(), is_open)
  expect periods.size == dates.size - 1
  for i, period in periods {
    expect period.start == dates[i] and period.end == dates[i + 1]
    expect period.payment_date == bond.paid_on(period.end)
    expect agrees(period.coupon, bond.interest(period.start, period.end))
  }
}

// Few generated bonds have a date that February cuts short, so this tries every month and day.
test "coupon dates are inferred as the model has them, for every short bond" {
  shape = Bond {
    ..one_period_bond,
    frequency: each(Frequency.all),
    first_year: each(2027, 2028),
    first_month: each(1..=12),
    coupon_day: each(CouponDay.all),
  }

  odd_periods: List<DaysInStub?> = [none, 5, 400]
  for regular_periods in 0..=4 {
    for odd_first_period in odd_periods {
      for odd_last_period in odd_periods {
        bond = Bond { ..shape, regular_periods, odd_first_period, odd_last_period }
        periods = bondyield.coupon_schedule(bond.terms(), is_open)
        expect periods.map(period => period.end) == bond.dates()[1..]
      }
    }
  }
}

// Few generated purchases settle at a month's end, where 30/360 skips days and adds them.
test "on every day of a bond's life, the accrual agrees with the model, and never falls in a period" {
  bond = Bond {
    ..one_period_bond,
    frequency: :quarterly,
    day_count: each(DayCount.all),
    coupon_day: each(CouponDay.all),
    first_year: each(2027, 2028),
    first_month: each(2, 3),
    odd_first_period: 120,
    regular_periods: 1,
    accrues_through_settlement: true,
  }

  terms = bond.terms()
  for period in bondyield.coupon_schedule(terms, is_open) {
    var so_far = 0.0
    for settlement in period.start.through(shifted(period.end, -1)) {
      owed = bondyield.accrued(terms, settlement, is_open)
      (days, interest) = Purchase { bond, settlement }.accrual()
      expect owed.period == period and owed.days == days and agrees(owed.interest, interest)
      expect owed.interest > 0.0 and owed.interest >= so_far
      so_far = owed.interest
    }

    expect so_far == period.coupon
  }
}

fn expect_to_agree(purchase: Purchase, yield: F64) {
  terms = purchase.terms()
  settlement = purchase.settlement
  price = purchase.clean_price(yield)
  expect agrees(bondyield.price_at_yield(terms, settlement, yield, is_open), price)
  if not purchase.has_time_left() {
    expect bondyield.analyze(terms, settlement, price, is_open) fails :any_yield_fits
    return
  }

  (start, end) = purchase.period()
  analysis = bondyield.analyze(terms, settlement, price, is_open)
  expect analysis.accrued.days == purchase.accrual().0
  expect analysis.accrued.days_in_period == purchase.bond.days(start, end)
  expect agrees(analysis.accrued.interest, purchase.accrued_interest())
  expect agrees(analysis.yield_to_maturity, yield)
  expect_same_risk(analysis, purchase.value(yield))
}

test "accrual, price, yield, duration and convexity agree with the model" (
  recipe: PurchaseRecipe,
  yield_pick: BasisPoints,
) {
  expect_to_agree(recipe.purchase(), F64(yield_pick - 200) / 10_000.0)
}

// Few generated purchases have no time left. That takes a last payment that's rolled back to
// settlement or before it, or a day that 30/360 doesn't count.
test "a bond's last days agree with the model, including those that have no time left" {
  var with_no_time_left = 0
  day_count = each(DayCount.all)
  accrues_through_settlement = each(false, true)
  for roll in Roll.all {
    for coupon_day in CouponDay.all {
      for first_month in 1..=12 {
        bond = Bond {
          ..one_period_bond,
          day_count,
          roll,
          coupon_day,
          first_month,
          accrues_through_settlement,
        }

        for days_left in 1..=4 {
          purchase = Purchase { bond, settlement: shifted(bond.regular_date(0), -days_left) }

          expect_to_agree(purchase, 0.06)
          if not purchase.has_time_left() { with_no_time_left += 1 }
        }
      }
    }
  }

  expect with_no_time_left > 0
}

// Returns the range that's reported for a price that has no yield, and compares it with the
// model's.
fn Purchase.checked_reach(self, price: F64) -> Reach {
  found = bondyield.analyze(@terms(), @settlement, price, is_open) catch :no_yield(reach) {
    expect agrees(reach.lowest, @lowest_price()) and agrees(reach.highest, @highest_price())
    return reach
  }

  panic("{price} has the yield {found.yield_to_maturity}")
}

type PowerOfTen = Int where -8 <= it <= 8

test "a price outside the model's range is refused, with that range and its nearer end" (
  recipe: PurchaseRecipe,
  excess: PowerOfTen,
) {
  purchase = recipe.purchase()
  margin = 10.0.powi(excess)
  below = purchase.checked_reach(purchase.lowest_price() - margin)
  expect below.nearest == below.lowest

  too_high = purchase.highest_price() * (1.0 + margin)
  if too_high.is_finite() {
    above = purchase.checked_reach(too_high)
    expect above.nearest == above.highest
  }
}

test "a price that's within the tolerance of the range is solved, if it's above the limit" (
  recipe: PurchaseRecipe,
  width: PowerOfTen,
) {
  purchase = recipe.purchase()
  if not purchase.has_time_left() { return }

  terms = purchase.terms()
  tolerance = 10.0.powi(width)
  price = purchase.lowest_price() - tolerance / 2.0
  if price > purchase.limit_price() {
    analysis = bondyield.analyze(terms, purchase.settlement, price, is_open, tolerance)
    expect agrees(purchase.clean_price(analysis.yield_to_maturity), purchase.lowest_price())
  } else {
    expect bondyield.analyze(terms, purchase.settlement, price, is_open, tolerance) fails :no_yield(
      _
    )
  }
}

// 1 + yield / per_year is 2 to this power, and up to twice that.
type Doublings = Int where -53 <= it <= 1_020

test "the price of any yield, however extreme, is solved" (
  recipe: PurchaseRecipe,
  doublings: Doublings,
  fraction: u16,
) {
  purchase = recipe.purchase()
  terms = purchase.terms()
  growth = 2.0.powi(doublings) * (1.0 + F64(fraction) / 65_536.0)
  yield = (growth - 1.0) * F64(purchase.bond.per_year())
  price = bondyield.price_at_yield(terms, purchase.settlement, yield, is_open) catch :overflow {
    F64.infinity()
  }

  expect agrees(price, purchase.clean_price(yield))
  if not price.is_finite() { return }

  analysis = bondyield.analyze(terms, purchase.settlement, price, is_open) catch problem {
    // NOTES.md gives these two reasons to refuse a price that has a yield.
    expect match problem {
      :any_yield_fits => not purchase.has_time_left()
      :no_yield(reach) => price == reach.lowest and agrees(price, purchase.limit_price())
      else => false
    }

    return
  }

  value = purchase.value(analysis.yield_to_maturity)
  expect agrees(value.price - purchase.accrued_interest(), price)
  expect_same_risk(analysis, value)
}

type PowerOfTwo = Int where -1_000 <= it <= 1_016

test "duration and convexity don't depend on how large the payments are" (
  recipe: PurchaseRecipe,
  doublings: PowerOfTwo,
) {
  purchase = recipe.purchase()
  if not purchase.has_time_left() { return }

  scale = 2.0.powi(doublings)
  usual = purchase.terms()
  terms = Terms { ..usual, coupon_rate: usual.coupon_rate * scale, redemption: 100.0 * scale }
  price = purchase.clean_price(0.25) * scale
  analysis = bondyield.analyze(terms, purchase.settlement, price, is_open, tolerance: 1e-9 * scale)
  expect_same_risk(analysis, purchase.value(0.25))
}

// Returns the lowest price.
fn Purchase.checked_price_to_worst(self, yield: F64) -> F64 {
  priced = bondyield.price_to_worst(@terms(), @settlement, yield, is_open)
  repayments = @repayments()
  expect priced.endings.map(each => Repayment { date: each.ending.date, price: each.ending.price })
    == repayments
  for i, each in priced.endings {
    expect each.ending.payment_date == @bond.paid_on(each.ending.date)
    expect agrees(each.ending.interest, @unfinished_interest(each.ending.date))
    expect agrees(each.clean_price, @clean_price_to(repayments[i], yield))
  }

  expect priced.clean_price == priced.endings.map(each => each.clean_price).min()
  expect priced.worst
    == priced.endings.last_where(each => each.clean_price - priced.clean_price <= 1e-9)?.ending
  priced.clean_price
}

// The price is the lowest at `yield`, so no ending can be worse, and the request can't fail unless
// the ending that gave it has no time left.
fn Purchase.expect_to_agree_to_worst(self, yield: F64) {
  price = @checked_price_to_worst(yield)
  repayments = @repayments()
  has_no_time = repayments.map(each => @value_to(each, 0.0).duration < 1e-11)
  found = bondyield.yield_to_worst(
    @terms(),
    @settlement,
    price,
    is_open,
  ) catch :unsolved_ending(date, _) {
    expect repayments.find_where(each => each.date == date) is some(i) and has_no_time[i]
    return
  }

  expect found.endings.map(each => each.ending.date) == repayments.map(each => each.date)
  expect found.accrued == bondyield.accrued(@bond.terms(), @settlement, is_open)
  for i, each in found.endings {
    :solved(solution) = each.outcome else continue
    value = @value_to(repayments[i], solution.yield)
    expect found.yield <= solution.yield
    expect agrees(value.price - @accrued_interest(), price)
    expect has_same_digits(solution.modified_duration, value.duration)
    expect has_same_digits(solution.convexity, value.convexity)
  }

  if not has_no_time.has(true) { expect agrees(found.yield, yield) }
  expect (@checked_price_to_worst(found.yield) - price).abs() <= 1e-9

  worst = repayments.last_where(each => (@clean_price_to(each, found.yield) - price).abs() <= 1e-9)
    else panic("the yield to worst reprices no ending")
  value = @value_to(worst, found.yield)
  expect found.worst.date == worst.date
  expect agrees(found.modified_duration, value.duration)
    and agrees(found.convexity, value.convexity)
}

test "the endings, and the price and the yield to each and to worst, agree with the model" (
  recipe: CallableRecipe,
  yield_pick: BasisPoints,
) {
  recipe.purchase().expect_to_agree_to_worst(F64(yield_pick - 200) / 10_000.0)
}

test "the endings agree with the model at any redemption" (
  recipe: CallableRecipe,
  redemption: CallPrice,
) {
  Purchase { ..recipe.purchase(), redemption: F64(redemption) }.expect_to_agree_to_worst(0.06)
}

// Few generated calls are rolled to the same day as a coupon, or back to settlement.
test "a call within days of both settlement and a coupon agrees with the model" {
  bond = Bond {
    ..one_period_bond,
    day_count: each(DayCount.all),
    roll: each(Roll.all),
    coupon_day: each(CouponDay.twenty_ninth, :month_end),
    first_month: each(1, 2, 5),
    odd_first_period: 100,
    regular_periods: 1,
    accrues_through_settlement: each(false, true),
  }

  coupon_date = bond.regular_date(0)
  for days_left in 1..=3 {
    for days_on in -2..=2 {
      settlement = shifted(coupon_date, -days_left)
      call = Call { date: shifted(coupon_date, days_on), price: 99.0, is_continuous: false }
      Purchase { bond, settlement, calls: [call], notice_days: 0 }.expect_to_agree_to_worst(0.06)
    }
  }
}

test "under 30/360, the time to each day near a month's end agrees with the model" {
  purchase = each_month_end_purchase()
  priced = bondyield.price_to_worst(with_daily_calls(purchase), purchase.settlement, 0.05, is_open)
  for each in priced.endings {
    if 2 < each.ending.date.day < 27 { continue }

    years = purchase.bond.years_to_payment(purchase.settlement, each.ending.date)
    expect agrees(each.clean_price, 100.0 / 1.0125.pow(4.0 * years))
  }
}
