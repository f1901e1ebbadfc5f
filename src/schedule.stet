// A bond's coupon periods, and the day that each is paid.

import time { Date }
import ./problem { Problem }
import ./roll { is_rolled, rolled }
import ./terms { Terms }

// Interest accrues from `start` up to `end`, which is the next period's first day. Neither is
// rolled. The coupon is paid on `payment_date`, which is `end` after rolling. It's per 100 of face
// value, and doesn't include the redemption.
pub data Period { start: Date, end: Date, payment_date: Date, coupon: F64 } where start < end

pub fn Period.contains(self, date: Date) -> Bool { @start <= date < @end }

// The periods run from issue to maturity, with no gap or overlap, and are paid in order.
pub spec fn is_schedule(periods: [Period], terms: Terms) -> Bool {
  periods.size > 0
    and periods[0].start == terms.issue
    and periods[periods.size - 1].end == terms.maturity
    and is_chain(periods)
}

pub spec fn is_chain(periods: [Period]) -> Bool {
  every i in 1..periods.size {
    periods[i - 1].end == periods[i].start and periods[i - 1].payment_date < periods[i].payment_date
  }
}

pub spec fn has_valid_dates_and_rate(terms: Terms) -> Bool {
  terms.has_valid_dates() and 0.0 <= terms.coupon_rate < F64.infinity()
}

// The periods end on the bond's coupon dates, and none of those is missing.
pub spec fn ends_on_coupon_dates(periods: [Period], terms: Terms) -> Bool {
  every date: Date {
    terms.is_coupon_date(date) == any period in periods { period.end == date }
  }
}

// What the claims about endings need to know of the periods.
pub spec fn is_coupon_schedule(periods: [Period], terms: Terms) -> Bool {
  is_schedule(periods, terms) and ends_on_coupon_dates(periods, terms)
}

// Whether `problem` is a true reason for these terms to have no schedule.
pub spec fn prevents_schedule(
  problem: Problem,
  terms: Terms,
  is_business_day: readonly fn(Date) -> Bool,
) -> Bool {
  match problem {
    :invalid_coupon_rate => terms.coupon_rate < 0.0 or not terms.coupon_rate.is_finite()
    :no_business_day(due) =>
      terms.is_coupon_date(due) and is_rolled(none, due, terms.roll, is_business_day)
    :payments_collide(first, second) => first < second
      and terms.is_coupon_date(first)
      and terms.is_coupon_date(second)
      and rolled(first, terms.roll, is_business_day) is some(first_paid)
      and rolled(second, terms.roll, is_business_day) is some(second_paid)
      and second_paid <= first_paid
    :overflow => terms.coupon_rate > 1e50
    else => terms.has_date_fault(problem)
  }
}

pub fn periods_of(terms: Terms, is_business_day: readonly fn(Date) -> Bool) -> List<Period> {
  claim if succeeds { is_schedule(result, terms) }
  claim if succeeds {
    every period in result {
      rolled(period.end, terms.roll, is_business_day) == period.payment_date
    }
  }

  claim if succeeds { has_valid_dates_and_rate(terms) }
  claim if succeeds { ends_on_coupon_dates(result, terms) }
  claim if fails problem { prevents_schedule(problem, terms, is_business_day) }

  if not (0.0 <= terms.coupon_rate < F64.infinity()) { fail Problem.invalid_coupon_rate }

  ends = terms.coupon_dates()
  var periods = List<Period>(), start = terms.issue
  for i, end in ends {
    invariant periods.size == i and is_chain(periods)
    invariant if i > 0 {
      periods[0].start == terms.issue and periods[i - 1].end == start
    }

    invariant every j in 0..i { periods[j].end == ends[j] }
    invariant start == if i > 0 { ends[i - 1] } else { terms.issue }
    invariant every period in periods {
      rolled(period.end, terms.roll, is_business_day) == period.payment_date
    }

    payment_date = rolled(end, terms.roll, is_business_day) else fail Problem.no_business_day(end)

    // Otherwise the rolled schedule wouldn't be strictly increasing.
    if periods.last() is some(previous) and payment_date <= previous.payment_date {
      fail Problem.payments_collide(previous.end, end)
    }

    coupon = terms.interest(start, end)
    if not coupon.is_finite() { fail Problem.overflow }
    periods.push(Period { start, end, payment_date, coupon })
    start = end
  }

  periods
}

// A period ends before any later one starts, and not just before the next.
pub proof fn chain_is_ordered(periods: [Period]) {
  claim if is_chain(periods) {
    every j in 0..periods.size {
      every i in 0..j { periods[i].end <= periods[j].start }
    }
  }

  if periods.size > 1 { chain_is_ordered(periods[..periods.size - 1]) }
}

// Each date from the first period's start up to the last one's end is in some period.
pub proof fn chain_covers(periods: [Period], date: Date) {
  claim if periods.size > 0
      and is_chain(periods)
      and periods[0].start <= date < periods[periods.size - 1].end {
    any period in periods { period.contains(date) }
  }

  if periods.size > 1 { chain_covers(periods[..periods.size - 1], date) }
}
