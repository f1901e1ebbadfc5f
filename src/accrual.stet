// The interest that a bond has earned since its last coupon date.

import time { Date }
import ./problem { Problem }
import ./schedule { Period, chain_covers, chain_is_ordered, is_schedule }
import ./terms { Terms, regular_dates_are_on_cycle }

pub data Accrual {
  // The period that contains the settlement date.
  period: Period,
  // Both of these are counted by the bond's day count.
  days: Int,
  days_in_period: Int,
  // This is per 100 of face value.
  interest: F64,
}

pub fn accrual_in(periods: [Period], terms: Terms, settlement: Date) -> Accrual {
  claim if is_schedule(periods, terms) {
    succeeds == (terms.issue <= settlement < terms.maturity)
      and if succeeds { is_only_period(result.period, periods, settlement) }
  }

  claim if fails problem { problem is :not_outstanding(date) and date == settlement }
  claim if succeeds { 0 <= result.days <= result.days_in_period }
  claim if succeeds { counts_days(result, terms, settlement) }
  claim if succeeds { keeps_earlier_days(result, terms, settlement) }

  proof chain_is_ordered(periods)
  proof chain_covers(periods, settlement)
  period = periods.first_where(each => each.contains(settlement))
    else fail Problem.not_outstanding(settlement)

  proof regular_dates_are_on_cycle(terms, period.start)
  proof regular_dates_are_on_cycle(terms, period.end)
  (days, interest) = days_and_interest(period, terms, settlement)
  Accrual { period, days, days_in_period: terms.days(period.start, period.end), interest }
}

fn days_and_interest(period: Period, terms: Terms, settlement: Date) -> (Int, F64) {
  var until = settlement
  if terms.accrues_through_settlement {
    until = settlement.plus_days(1) else panic("the period ends after settlement")

    // A period's first day is one day, though 30/360 counts none from the 30th to the 31st, and up
    // to three from February 28. But if it's the last day too, it earns just the period's coupon.
    if terms.day_count is :thirty_360 and settlement == period.start and until < period.end {
      return (1, 100.0 * terms.coupon_rate * (1.0 / 360.0))
    }
  }

  (terms.days(period.start, until), terms.interest(period.start, until))
}

// `period` contains the date, and no other period in the schedule does.
pub spec fn is_only_period(period: Period, periods: [Period], date: Date) -> Bool {
  any i in 0..periods.size {
    identical(periods[i], period)
      and every j in 0..periods.size { (periods[j].start <= date < periods[j].end) == (j == i) }
  }
}

// The actual conventions count every day. Under 30/360 this leaves a period's inner days open, but
// regular coupon dates are whole 30-day months apart. The count starts at zero, unless it includes
// the settlement day. Then it starts at one, and is the whole period on the last day.
pub spec fn counts_days(accrual: Accrual, terms: Terms, settlement: Date) -> Bool {
  Period { start, end, .. } = accrual.period
  extra_days = if terms.accrues_through_settlement { 1 } else { 0 }
  if terms.day_count is :thirty_360 {
    (if settlement.day_number() + extra_days == end.day_number() {
      accrual.days == accrual.days_in_period
    } else {
      if settlement == start { accrual.days == extra_days }
    })
      and if terms.is_regular(start, terms.cycle().day)
          and terms.is_regular(end, terms.cycle().day) {
            accrual.days_in_period == 360 * (end.year - start.year) + 30 * (end.month - start.month)
          }
  } else {
    accrual.days == settlement.day_number() - start.day_number() + extra_days
      and accrual.days_in_period == end.day_number() - start.day_number()
  }
}

// Including the settlement day never costs the seller a day, and leaving it out adds nothing.
pub spec fn keeps_earlier_days(accrual: Accrual, terms: Terms, settlement: Date) -> Bool {
  start = accrual.period.start
  if terms.accrues_through_settlement {
    accrual.days >= terms.days(start, settlement)
  } else {
    accrual.days == terms.days(start, settlement)
      and identical(accrual.interest, terms.interest(start, settlement))
  }
}
