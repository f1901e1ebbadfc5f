// The interest that a bond has earned since its last coupon date.

import time { Date }
import ./problem { Problem }
import ./schedule { Period, is_chain, is_schedule }
import ./terms { Terms, regular_dates_are_on_cycle }

pub data Accrual {
  // The period that contains the settlement date.
  period: Period,
  // Both of these are counted by the bond's day count.
  days: Int,
  days_in_period: Int,
  // This is per 100 of face value.
  interest: F64,
}

pub fn accrual_in(periods: [Period], terms: Terms, settlement: Date) -> Accrual {
  proved require is_schedule(periods, terms)

  claim succeeds == (terms.issue <= settlement < terms.maturity)
  claim if fails problem { problem is :not_outstanding(date) and date == settlement }
  claim if succeeds { is_only_period(result.period, periods, settlement) }
  claim if succeeds { 0 <= result.days <= result.days_in_period }
  claim if succeeds { counts_days(result, terms, settlement) }

  proof chain_is_ordered(periods)
  proof chain_covers(periods, settlement)
  period = periods.first_where(each => each.contains(settlement))
    else fail Problem.not_outstanding(settlement)

  proof regular_dates_are_on_cycle(terms, period.start)
  proof regular_dates_are_on_cycle(terms, period.end)
  Accrual {
    period,
    days: terms.days(period.start, settlement),
    days_in_period: terms.days(period.start, period.end),
    interest: terms.interest(period.start, settlement),
  }
}

// `period` contains the date, and no other period in the schedule does.
pub spec fn is_only_period(period: Period, periods: [Period], date: Date) -> Bool {
  any i in 0..periods.size {
    identical(periods[i], period)
      and every j in 0..periods.size { (periods[j].start <= date < periods[j].end) == (j == i) }
  }
}

// The actual conventions count every day. Under 30/360 this leaves a period's inner days open, but
// the count starts at zero, and regular coupon dates are whole 30-day months apart.
pub spec fn counts_days(accrual: Accrual, terms: Terms, settlement: Date) -> Bool {
  Period { start, end, .. } = accrual.period
  if terms.day_count is :thirty_360 {
    (if settlement == start { accrual.days == 0 })
      and if terms.is_regular(start, terms.cycle().day)
          and terms.is_regular(end, terms.cycle().day) {
            accrual.days_in_period == 360 * (end.year - start.year) + 30 * (end.month - start.month)
          }
  } else {
    accrual.days == settlement.day_number() - start.day_number()
      and accrual.days_in_period == end.day_number() - start.day_number()
  }
}

pub proof fn chain_is_ordered(periods: [Period]) {
  require is_chain(periods)
  claim every j in 0..periods.size {
    every i in 0..j { periods[i].end <= periods[j].start }
  }

  if periods.size > 1 { chain_is_ordered(periods[..periods.size - 1]) }
}

pub proof fn chain_covers(periods: [Period], date: Date) {
  require periods.size > 0, is_chain(periods)
  claim if periods[0].start <= date < periods[periods.size - 1].end {
    any period in periods { period.contains(date) }
  }

  if periods.size > 1 { chain_covers(periods[..periods.size - 1], date) }
}
