// Rules that the package's answers have to keep, on generated bonds. These take their bonds from
// the model but none of its answers, so they can catch a mistake that the two share.

import bondyield { Call, DayCount, Frequency, Problem, Terms }
import time { Date }
import /src/samples { agrees }
import ./generators {
  CallPrice, CallableRecipe, PurchaseRecipe, each_month_end_purchase, with_daily_calls,
}
import ./model { BasisPoints, Bond, Purchase, Repayment, is_open, shifted }
import ./requests { answers_to_maturity }

test "a buyer never pays more accrued interest than the coupon that they'll get" (bond: Bond) {
  terms = bond.terms()
  for period in bondyield.coupon_schedule(terms, is_open) {
    for day in [period.start, shifted(period.start, 1), shifted(period.end, -1)] {
      expect 0.0 <= bondyield.accrued(terms, day, is_open).interest <= period.coupon
    }
  }
}

// Whatever is passed, there's no panic, and an answer is made of usable numbers.
test "any terms at all get an answer or a refusal" (terms: Terms, settlement: Date, price: F64) {
  analysis = bondyield.analyze(terms, settlement, price, is_open) catch _ { return }
  expect analysis.yield_to_maturity.is_finite()
  expect analysis.modified_duration >= 0.0 and analysis.convexity >= 0.0
}

// Wholly random terms are mostly refused, and the model's bonds are short and recent. These are
// always valid, and run for up to 180 years from any date.
test "a bond of any era costs less at a higher yield, and its price gives its yield back" (
  issue: Date,
  extra_days: u16,
  day_pick: u16,
  frequency: Frequency,
  day_count: DayCount,
  coupon: BasisPoints,
  yield_pick: BasisPoints,
  accrues_through_settlement: Bool,
) {
  settlement = issue.plus_days(Int(day_pick) % (Int(extra_days) + 1)) else return
  maturity = issue.plus_days(Int(extra_days) + 30) else return
  terms = Terms {
    issue,
    maturity,
    coupon_rate: F64(coupon) / 10_000.0,
    frequency,
    day_count,
    roll: :unadjusted,
    accrues_through_settlement,
  }

  yield = F64(yield_pick - 200) / 10_000.0
  price = bondyield.price_at_yield(terms, settlement, yield, is_open)
  expect bondyield.price_at_yield(terms, settlement, yield + 0.0001, is_open) < price

  analysis = bondyield.analyze(terms, settlement, price, is_open)
  expect agrees(analysis.yield_to_maturity, yield)
  expect 0.0 <= analysis.accrued.interest <= analysis.accrued.period.coupon
  expect analysis.modified_duration > 0.0 and analysis.convexity > 0.0
}

// Far from par, a call that's days away has no yield.
test "at any price, no ending is worth less at the yield to worst than the buyer pays" (
  recipe: CallableRecipe,
  price_pick: u8,
) {
  purchase = recipe.purchase()
  terms = purchase.terms()
  price = F64(price_pick)
  found = bondyield.yield_to_worst(
    terms, purchase.settlement, price, is_open,
  ) catch :unsolved_ending(_, reason) {
    expect reason is :no_yield(_) | :any_yield_fits
    return
  }

  priced = bondyield.price_to_worst(terms, purchase.settlement, found.yield, is_open)
  expect (priced.clean_price - price).abs() <= 1e-9
  for i, each in found.endings {
    yield = each.outcome.yield() else continue
    repriced = bondyield.price_to_worst(terms, purchase.settlement, yield, is_open).endings[i]
    expect found.yield <= yield and (repriced.clean_price - price).abs() <= 1e-9
  }
}

// Every day that the bond could be repaid on, whether or not it's an ending. This shares
// nothing with the model's list of endings on purpose.
fn Purchase.possible_repayments(self) -> List<Repayment> {
  maturity = @at_maturity()
  var repayments = List<Repayment>()
  for waited, date in @settlement.through(shifted(maturity.date, -1)) {
    call = @calls.last_where(each => each.date <= date) else continue
    if waited > 0 and waited >= @notice_days and (call.is_continuous or date == call.date) {
      repayments.push(Repayment { date, price: call.price })
    }
  }

  repayments.push(maturity)
  repayments
}

// This doesn't ask which days are endings. It values a twin that can only be called on that day.
test "an issuer who calls on the last day before the price rises can't beat the worst" (
  recipe: CallableRecipe,
  redemption: CallPrice,
  yield_pick: BasisPoints,
) {
  purchase = Purchase { ..recipe.purchase(), redemption: F64(redemption) }
  terms = purchase.terms()
  day = purchase.settlement
  yield = F64(yield_pick - 200) / 10_000.0
  price = bondyield.price_to_worst(terms, day, yield, is_open).clean_price

  possible = purchase.possible_repayments()
  for i in 1..possible.size {
    last = possible[i - 1]
    if possible[i].price <= last.price { continue }

    twin = Terms {
      ..terms,
      calls: [Call { date: last.date, price: last.price, is_continuous: false }],
    }

    expect price <= bondyield.price_to_worst(twin, day, yield, is_open).clean_price

    // An ending that has no time left has no yield, and can fail the request.
    found = bondyield.yield_to_worst(terms, day, price, is_open) catch :unsolved_ending(_, _) {
      continue
    }

    expect found.yield <= bondyield.yield_to_worst(twin, day, price, is_open).yield
  }
}

test "with no calls, the answers to worst are exactly those to maturity" (
  recipe: PurchaseRecipe,
  price_pick: u8,
) {
  purchase = recipe.purchase()
  terms = purchase.terms()
  settlement = purchase.settlement
  price = F64(price_pick)
  analysis = bondyield.analyze(terms, settlement, price, is_open) catch problem {
    expect bondyield.yield_to_worst(
      terms, settlement, price, is_open,
    ) fails Problem.unsolved_ending(terms.maturity, problem)
    return
  }

  found = bondyield.yield_to_worst(terms, settlement, price, is_open)
  expect found.yield == analysis.yield_to_maturity and found.accrued == analysis.accrued
  expect found.modified_duration == analysis.modified_duration
  expect found.convexity == analysis.convexity
  expect bondyield.price_to_worst(terms, settlement, found.yield, is_open).clean_price
    == bondyield.price_at_yield(terms, settlement, found.yield, is_open)
}

test "the requests to maturity ignore any calls and any notice period" (
  recipe: PurchaseRecipe,
  calls: List<Call>,
  notice_days: Int,
) {
  purchase = recipe.purchase()
  terms = purchase.terms()
  expect answers_to_maturity(Terms { ..terms, calls, notice_days }, purchase.settlement, is_open)
    == answers_to_maturity(terms, purchase.settlement, is_open)
}

test "accruing through settlement takes the extra interest off each price, and moves nothing else" (
  recipe: CallableRecipe,
) {
  purchase = recipe.purchase()
  terms = purchase.terms()
  without = Terms { ..terms, accrues_through_settlement: false }
  through = Terms { ..terms, accrues_through_settlement: true }
  expect bondyield.coupon_schedule(through, is_open) == bondyield.coupon_schedule(without, is_open)

  day = purchase.settlement
  usual = bondyield.accrued(without, day, is_open)
  owed = bondyield.accrued(through, day, is_open)
  expect owed.period == usual.period and owed.days_in_period == usual.days_in_period

  extra = owed.interest - usual.interest
  expect extra >= 0.0
  expect agrees(
    bondyield.price_at_yield(through, day, 0.07, is_open) + extra,
    bondyield.price_at_yield(without, day, 0.07, is_open),
  )

  usual_prices = bondyield.price_to_worst(without, day, 0.07, is_open).endings
  prices = bondyield.price_to_worst(through, day, 0.07, is_open).endings
  expect prices.map(each => each.ending) == usual_prices.map(each => each.ending)
  for i, each in prices {
    expect agrees(each.clean_price + extra, usual_prices[i].clean_price)
  }
}

fn prices_to_endings(terms: Terms, settlement: Date) -> List<F64> {
  bondyield.price_to_worst(terms, settlement, 0.05, is_open).endings.map(each => each.clean_price)
}

fn Purchase.expect_time_to_move_forward(self) {
  prices = prices_to_endings(with_daily_calls(self), @settlement)
  for i in 1..prices.size { expect prices[i] <= prices[i - 1] }
}

test "a later payment is never less time away than an earlier one" (recipe: PurchaseRecipe) {
  recipe.purchase().expect_time_to_move_forward()
}

test "a later payment is never less time away across a month's end" {
  each_month_end_purchase().expect_time_to_move_forward()
}

// The twin has the same coupon cycle, and only regular periods, from before issue to past maturity.
fn Purchase.expect_odd_periods_not_to_matter(self) {
  terms = Terms { ..with_daily_calls(self), coupon_rate: 0.0 }
  twin = Terms {
    ..terms,
    issue: @bond.regular_date(-8),
    maturity: @bond.regular_date(20),
    first_coupon: none,
    last_coupon: none,
    coupon_day: @bond.coupon_day.day,
    calls: terms.calls + [Call { date: terms.maturity, price: 100.0, is_continuous: false }],
  }

  twin_prices = prices_to_endings(twin, @settlement)
  for i, price in prices_to_endings(terms, @settlement) { expect price == twin_prices[i] }
}

test "a zero-coupon bond's odd periods don't change the time to any payment" (
  recipe: PurchaseRecipe,
) {
  recipe.purchase().expect_odd_periods_not_to_matter()
}

test "a zero-coupon bond's odd periods don't change its times near a month's end" {
  each_month_end_purchase().expect_odd_periods_not_to_matter()
}
