// A bond's coupon periods, and the day that each is paid.

import time { Date }
import ./problem { Problem }
import ./roll { rolled }
import ./terms { Terms }

// Interest accrues from `start` up to `end`, which is the next period's first day. Neither is
// rolled. The coupon is paid on `payment_date`, which is `end` after rolling. It's per 100 of face
// value, and doesn't include the redemption.
pub data Period { start: Date, end: Date, payment_date: Date, coupon: F64 } where start < end

pub fn Period.contains(self, date: Date) -> Bool { @start <= date < @end }

// The periods run from issue to maturity, with no gap or overlap, and are paid in order.
pub spec fn is_schedule(periods: [Period], terms: Terms) -> Bool {
  periods.size > 0
    and periods[0].start == terms.issue
    and periods[periods.size - 1].end == terms.maturity
    and is_chain(periods)
}

pub spec fn is_chain(periods: [Period]) -> Bool {
  every i in 1..periods.size {
    periods[i - 1].end == periods[i].start and periods[i - 1].payment_date < periods[i].payment_date
  }
}

pub fn periods_of(terms: Terms, is_business_day: readonly fn(Date) -> Bool) -> List<Period> {
  claim if succeeds { is_schedule(result, terms) }
  claim if succeeds {
    every period in result {
      rolled(period.end, terms.roll, is_business_day) == period.payment_date
    }
  }

  if not (0.0 <= terms.coupon_rate < F64.infinity()) { fail Problem.invalid_coupon_rate }

  ends = terms.coupon_dates()
  var periods = List<Period>(), start = terms.issue
  for i, end in ends {
    invariant periods.size == i and is_chain(periods)
    invariant if i > 0 {
      periods[0].start == terms.issue and periods[i - 1].end == start
    }

    invariant start == if i > 0 { ends[i - 1] } else { terms.issue }

    payment_date = rolled(end, terms.roll, is_business_day) else fail Problem.no_business_day(end)

    // Otherwise the rolled schedule wouldn't be strictly increasing.
    if periods.last() is some(previous) and payment_date <= previous.payment_date {
      fail Problem.payments_collide(previous.end, end)
    }

    coupon = terms.interest(start, end)
    if not coupon.is_finite() { fail Problem.overflow }
    periods.push(Period { start, end, payment_date, coupon })
    start = end
  }

  periods
}
