// The time from settlement to a payment.

import time { Date }
import ./cycle { Cycle, month_number }
import ./day_count {
  count_moves_forward, regular_place, regular_place_follows_period, regular_place_moves_forward,
}
import ./schedule { Period, chain_is_ordered, has_valid_dates_and_rate, is_coupon_schedule }
import ./terms { Terms, regular_dates_are_on_cycle }

// `first_end` is the day that the bond's first period ends, and `paid` is the rolled date. A coupon
// can be rolled back to settlement or before, and the buyer has paid for it in accrued interest, so
// it's owed to them at once.
pub fn years_to_payment(terms: Terms, first_end: Date, settlement: Date, paid: Date) -> F64 {
  if paid <= settlement { return 0.0 }
  if terms.day_count is not :thirty_360 { return terms.years(settlement, paid) }

  F64(place(terms, first_end, paid) - place(terms, first_end, settlement)) / 360.0
}

// 30/360 counts don't add up across a month's end, so each date is given one place on a line: the
// days of the periods before its own, plus those from its period's start. Only the first and the
// last period can be odd, so the rest needn't be added up. Where the line starts doesn't matter.
fn place(terms: Terms, first_end: Date, date: Date) -> Int {
  cycle = terms.cycle()
  last = terms.last_regular_date()
  if terms.coupon_rate == 0.0 or first_end <= date <= last { return regular_place(cycle, date) }

  if date < first_end {
    issued = regular_place(cycle, first_end) - terms.days(terms.issue, first_end)
    issued + terms.days(terms.issue, date)
  } else if date < terms.maturity {
    regular_place(cycle, last) + terms.days(last, date)
  } else {
    regular_place(cycle, last) + terms.days(last, terms.maturity) + terms.days(terms.maturity, date)
  }
}

// The rest of this file is proofs.

// A bond's line of places has four stretches: the first period, the regular periods, the last
// period and the time from maturity on. Places keep their order inside each, and the stretches meet
// end to end. So if the two dates are in different ones, it's enough that `earlier` isn't past the
// end of its own, and `later` isn't before the start of its own.
proof fn place_moves_forward(terms: Terms, first_end: Date, earlier: Date, later: Date) {
  require terms.day_count is :thirty_360, terms.issue <= earlier <= later
  require first_end <= terms.last_regular_date() <= terms.maturity

  claim place(terms, first_end, earlier) <= place(terms, first_end, later)

  spec cycle = terms.cycle()
  spec last = terms.last_regular_date()

  // The first period is counted from issue. Nothing comes before it, so only its end matters.
  count_moves_forward(cycle, terms.issue, earlier, later)
  count_moves_forward(cycle, terms.issue, earlier, first_end)

  // The regular periods run from `first_end` to `last`, and both dates may be outside them. They're
  // all that a zero-coupon bond has.
  regular_place_moves_forward(cycle, earlier, later)
  regular_place_moves_forward(cycle, first_end, later)
  regular_place_moves_forward(cycle, earlier, last)
  regular_place_moves_forward(cycle, first_end, last)

  // An odd last period is counted from `last`. Giving one date twice shows that its count isn't
  // negative.
  count_moves_forward(cycle, last, earlier, later)
  count_moves_forward(cycle, last, later, later)
  count_moves_forward(cycle, last, earlier, terms.maturity)
  count_moves_forward(cycle, last, terms.maturity, terms.maturity)

  // From maturity on, the count starts at maturity, and has no end.
  count_moves_forward(cycle, terms.maturity, earlier, later)
  count_moves_forward(cycle, terms.maturity, later, later)
}

// A later payment is never less time away than an earlier one.
pub proof fn time_moves_forward(
  terms: Terms,
  periods: [Period],
  settlement: Date,
  earlier: Date,
  later: Date,
) {
  require has_valid_dates_and_rate(terms), is_coupon_schedule(periods, terms)
  require terms.issue <= settlement, earlier <= later, terms.day_count is not :actual_actual

  claim 0.0
    <= years_to_payment(terms, periods[0].end, settlement, earlier)
    <= years_to_payment(terms, periods[0].end, settlement, later)

  prove terms.is_coupon_date(terms.last_regular_date())

  chain_is_ordered(periods)
  prove periods[0].end <= terms.last_regular_date() <= terms.maturity
  if terms.day_count is :thirty_360 and settlement < later {
    place_moves_forward(terms, periods[0].end, settlement, later)
    if settlement < earlier {
      place_moves_forward(terms, periods[0].end, settlement, earlier)
      place_moves_forward(terms, periods[0].end, earlier, later)
    }
  }

  spec from = days_to(terms, periods[0].end, settlement, earlier)
  spec to = days_to(terms, periods[0].end, settlement, later)
  years_keep_order(from, to)
}

spec fn days_to(terms: Terms, first_end: Date, settlement: Date, paid: Date) -> Int {
  if paid <= settlement { return 0 }
  if terms.day_count is not :thirty_360 { return paid.day_number() - settlement.day_number() }
  place(terms, first_end, paid) - place(terms, first_end, settlement)
}

proof fn years_keep_order(a: Int, b: Int) {
  require 0 <= a <= b <= 10_000_000
  claim 0.0 <= F64(a) / 360.0 <= F64(b) / 360.0
  claim 0.0 <= F64(a) / 365.0 <= F64(b) / 365.0
}

// Any of a cycle's months can be its anchor.
proof fn same_cycle(a: Cycle, b: Cycle, date: Date) {
  require a.frequency == b.frequency, a.day == b.day
  require (a.anchor_month - b.anchor_month).floor_mod(a.frequency.months) == 0

  claim a.has(date) == b.has(date) and a.latest_month(date) == b.latest_month(date)

  claim regular_place(a, date) == regular_place(b, date)
}

// Two zero-coupon bonds that have the same regular dates agree on the time to any payment.
pub proof fn odd_periods_are_ignored(
  a: Terms,
  a_first_end: Date,
  b: Terms,
  b_first_end: Date,
  settlement: Date,
  paid: Date,
) {
  require a.coupon_rate == 0.0, b.coupon_rate == 0.0, a.day_count == b.day_count
  require a.frequency == b.frequency, a.cycle().day == b.cycle().day
  require (a.cycle().anchor_month - b.cycle().anchor_month).floor_mod(a.frequency.months) == 0

  claim identical(
    years_to_payment(a, a_first_end, settlement, paid),
    years_to_payment(b, b_first_end, settlement, paid),
  )

  same_cycle(a.cycle(), b.cycle(), settlement)
  same_cycle(a.cycle(), b.cycle(), paid)
  prove place(a, a_first_end, paid) == place(b, b_first_end, paid)
  prove place(a, a_first_end, settlement) == place(b, b_first_end, settlement)
  prove if a.day_count is :actual_actual {
    identical(a.years(settlement, paid), b.years(settlement, paid))
  }
}

// Under 30/360, a bond with a coupon has the places that README.md gives it.
pub proof fn places_follow_periods(terms: Terms, periods: [Period], i: Int, date: Date) {
  require has_valid_dates_and_rate(terms), is_coupon_schedule(periods, terms)
  require terms.day_count is :thirty_360, terms.coupon_rate > 0.0, 0 <= i < periods.size

  spec first = periods[0].end
  spec start = periods[i].start
  claim if start <= date <= periods[i].end {
    place(terms, first, date) == place(terms, first, start) + terms.days(start, date)
  }

  claim if terms.maturity <= date {
    place(terms, first, date)
      == place(terms, first, terms.maturity) + terms.days(terms.maturity, date)
  }

  chain_is_ordered(periods)
  prove terms.is_coupon_date(terms.last_regular_date())
  spec last = terms.last_regular_date()
  spec end = periods[i].end
  spec cycle = terms.cycle()
  prove first <= last <= terms.maturity
  prove terms.is_coupon_date(end)
  prove every day: Date {
    if start < day < end { not terms.is_coupon_date(day) }
  }

  if i == 0 {
    prove start == terms.issue
  } else {
    prove start == periods[i - 1].end and terms.is_coupon_date(start) and first <= start <= last
    if start == last {
      prove end == terms.maturity
    } else {
      prove end <= last
      if start <= date <= end { inner_period_is_regular(terms, start, end, date) }
    }
  }
}

// A period that starts on a coupon date, and ends by the last regular one, is a regular period.
proof fn inner_period_is_regular(terms: Terms, start: Date, end: Date, date: Date) {
  require terms.has_valid_dates(), terms.day_count is :thirty_360, terms.is_coupon_date(start)
  require start < end <= terms.last_regular_date(), start <= date <= end
  require every day: Date {
    if start < day < end { not terms.is_coupon_date(day) }
  }

  spec cycle = terms.cycle()
  claim regular_place(cycle, date) == regular_place(cycle, start) + terms.days(start, date)

  spec last = terms.last_regular_date()
  regular_dates_are_on_cycle(terms, start)
  prove cycle.has(start) and cycle.has(last)
  prove month_number(start) + cycle.frequency.months <= month_number(last)

  spec next = cycle.date_in(month_number(start) + cycle.frequency.months)
  prove cycle.has(next)
  prove start < next <= last

  // The next regular date is a coupon date, so the period can't run past it.
  prove terms.is_coupon_date(next) and date <= next
  regular_place_follows_period(cycle, start, date)
}
