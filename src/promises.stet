// Proofs that README.md rests on. Most of what it calls proved is claimed by the function that does
// the job, but these promises compare several calls, or are about the rules themselves.
//
// Nothing calls them, and they aren't leftovers: `stet prove` checks each for all of its arguments.
// If you change one, change README.md to match.

import time { Date }
import ./cycle { month_number }
import ./schedule { Period, chain_is_ordered, has_valid_dates_and_rate, is_coupon_schedule }
import ./terms { Terms }
import ./timing { place, years_to_payment }
import ./timing_lemmas {
  days_to, inner_period_is_regular, place_moves_forward, same_cycle, years_keep_order,
}

// A bond that could have been issued on a regular coupon date never gets a short first period.
pub proof fn no_needless_stub(terms: Terms, day: time.Day, date: Date) {
  require terms.has_valid_dates(), terms.issue_fits(day), terms.is_coupon_date(date)

  claim month_number(date) - month_number(terms.issue) >= terms.frequency.months
}

// Leaving out `coupon_day` gives the same coupon dates as giving the day that the rule picks. The
// package only learns the coupon day from the two calls that this compares.
pub proof fn inferred_day_is_as_if_given(terms: Terms, day: time.Day) {
  require terms.pays_on(day)

  spec given = Terms { ..terms, coupon_day: day }
  claim terms.cycle() == given.cycle() and terms.date_problem() == given.date_problem()
}

// A later payment is never less time away than an earlier one.
pub proof fn time_moves_forward(
  terms: Terms,
  periods: [Period],
  settlement: Date,
  earlier: Date,
  later: Date,
) {
  require has_valid_dates_and_rate(terms), is_coupon_schedule(periods, terms)
  require terms.issue <= settlement, earlier <= later, terms.day_count is not :actual_actual

  claim 0.0
    <= years_to_payment(terms, periods[0].end, settlement, earlier)
    <= years_to_payment(terms, periods[0].end, settlement, later)

  prove terms.is_coupon_date(terms.last_regular_date())

  chain_is_ordered(periods)
  prove periods[0].end <= terms.last_regular_date() <= terms.maturity
  if terms.day_count is :thirty_360 and settlement < later {
    place_moves_forward(terms, periods[0].end, settlement, later)
    if settlement < earlier {
      place_moves_forward(terms, periods[0].end, settlement, earlier)
      place_moves_forward(terms, periods[0].end, earlier, later)
    }
  }

  spec from = days_to(terms, periods[0].end, settlement, earlier)
  spec to = days_to(terms, periods[0].end, settlement, later)
  years_keep_order(from, to)
}

// Two zero-coupon bonds that have the same regular dates agree on the time to any payment.
pub proof fn odd_periods_are_ignored(
  a: Terms,
  a_first_end: Date,
  b: Terms,
  b_first_end: Date,
  settlement: Date,
  paid: Date,
) {
  require a.coupon_rate == 0.0, b.coupon_rate == 0.0, a.day_count == b.day_count
  require a.frequency == b.frequency, a.cycle().day == b.cycle().day
  require (a.cycle().anchor_month - b.cycle().anchor_month).floor_mod(a.frequency.months) == 0

  claim identical(
    years_to_payment(a, a_first_end, settlement, paid),
    years_to_payment(b, b_first_end, settlement, paid),
  )

  same_cycle(a.cycle(), b.cycle(), settlement)
  same_cycle(a.cycle(), b.cycle(), paid)
  prove place(a, a_first_end, paid) == place(b, b_first_end, paid)
  prove place(a, a_first_end, settlement) == place(b, b_first_end, settlement)
  prove if a.day_count is :actual_actual {
    identical(a.years(settlement, paid), b.years(settlement, paid))
  }
}

// Under 30/360, a bond with a coupon has the places that README.md gives it.
pub proof fn places_follow_periods(terms: Terms, periods: [Period], i: Int, date: Date) {
  require has_valid_dates_and_rate(terms), is_coupon_schedule(periods, terms)
  require terms.day_count is :thirty_360, terms.coupon_rate > 0.0, 0 <= i < periods.size

  spec first = periods[0].end
  spec start = periods[i].start
  claim if start <= date <= periods[i].end {
    place(terms, first, date) == place(terms, first, start) + terms.days(start, date)
  }

  claim if terms.maturity <= date {
    place(terms, first, date)
      == place(terms, first, terms.maturity) + terms.days(terms.maturity, date)
  }

  chain_is_ordered(periods)
  prove terms.is_coupon_date(terms.last_regular_date())
  spec last = terms.last_regular_date()
  spec end = periods[i].end
  spec cycle = terms.cycle()
  prove first <= last <= terms.maturity
  prove terms.is_coupon_date(end)
  prove every day: Date {
    if start < day < end { not terms.is_coupon_date(day) }
  }

  if i == 0 {
    // The first period is counted from issue, as `place` counts it.
    prove start == terms.issue
  } else {
    prove start == periods[i - 1].end and terms.is_coupon_date(start) and first <= start <= last
    if start == last {
      // An odd last period is counted from its start too.
      prove end == terms.maturity
    } else {
      // Any other period is regular.
      prove end <= last
      if start <= date <= end { inner_period_is_regular(terms, start, end, date) }
    }
  }
}
