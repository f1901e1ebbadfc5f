// Runs the longest bond that dates allow, a bond with thousands of endings, and the longest
// search of a calendar.

import bondyield { Call, DayCount, Terms, is_weekday }
import time { Date }

const settlement = Date { year: 0, month: 3, day: 31 }

fn longest_bond(day_count: DayCount) -> Terms {
  Terms {
    issue: Date { year: 0, month: 1, day: 1 },
    maturity: Date { year: 9999, month: 12, day: 31 },
    coupon_rate: 0.05,
    frequency: :quarterly,
    day_count,
  }
}

fn check_near(what: Str, found: F64, expected: F64) {
  if not ((found - expected).abs() <= 1e-10) { panic("{what} is {found}, and not {expected}") }
}

// Above par, a bond that can be called at par is worst at its first call.
fn check_callable(terms: Terms, endings: Int) {
  price = bondyield.price_to_worst(terms, settlement, 0.04, is_weekday).clean_price
  found = bondyield.yield_to_worst(terms, settlement, price, is_weekday)
  if found.endings.size != endings { panic("an ending is missing") }
  if found.worst.date != terms.calls[0].date { panic("the worst ending is {found.worst.date}") }
  check_near("the yield to worst", found.yield, 0.04)
}

fn par_call(year: time.Year, is_continuous: Bool) -> Call {
  Call { date: Date { year, month: 3, day: 31 }, price: 100.0, is_continuous }
}

fn check_longest(terms: Terms) {
  if bondyield.coupon_schedule(terms, is_weekday).size != 40_000 { panic("a period is missing") }

  price = bondyield.price_at_yield(terms, settlement, 0.06, is_weekday)
  check_near(
    "the yield",
    bondyield.analyze(terms, settlement, price, is_weekday).yield_to_maturity,
    0.06,
  )
}

fn main() {
  for day_count in DayCount.all {
    check_longest(longest_bond(day_count))

    through = Terms { ..longest_bond(day_count), accrues_through_settlement: true }
    check_longest(through)
    check_callable(Terms { ..through, calls: [par_call(1, false), par_call(9999, true)] }, 5)
    owed = bondyield.accrued(through, Date { year: 9999, month: 12, day: 30 }, is_weekday)
    check_near("the last day's accrued interest", owed.interest, owed.period.coupon)
  }

  // This one's first regular period starts before the year 0, and its last day is an ending.
  zero = Terms { ..longest_bond(:thirty_360), coupon_rate: 0.0, redemption: 105.0 }
  check_longest(zero)
  eve = Date { year: 9999, month: 12, day: 30 }
  priced = bondyield.price_to_worst(
    Terms { ..zero, calls: [par_call(9999, true)] },
    zero.issue,
    0.0,
    is_weekday,
  )
  if priced.worst.date != eve { panic("the worst ending is {priced.worst.date}") }

  // With equal periods and no rolling, it's as good as a perpetual bond, which has closed forms.
  for day_count in [DayCount.thirty_360, :actual_actual] {
    terms = Terms { ..longest_bond(day_count), roll: :unadjusted }
    analysis = bondyield.analyze(terms, settlement, 80.0, is_weekday)
    check_near("the yield", analysis.yield_to_maturity, 5.0 / 80.0)
    check_near("the duration", analysis.modified_duration, 16.0)
    check_near("the convexity", analysis.convexity, 2.0 * 16.0 * 16.0)
  }

  // The time grows with the endings times the coupons, so a bond with 40,000 of each takes minutes.
  longest = longest_bond(:actual_actual)
  check_callable(Terms { ..longest, calls: [par_call(1, false), par_call(9999, true)] }, 5)
  maturity = Date { year: 1000, month: 12, day: 31 }
  check_callable(Terms { ..longest, maturity, calls: [par_call(1, true)] }, 4_000)

  _ = bondyield.coupon_schedule(longest_bond(:thirty_360), _ => false) catch :no_business_day(_) {
    return
  }

  panic("a calendar that never opens was accepted")
}
