// Steps for the proofs about time in promises.stet.

import time { Date }
import ./cycle { Cycle, month_number }
import ./day_count {
  count_moves_forward, regular_place, regular_place_follows_period, regular_place_moves_forward,
}
import ./terms { Terms, regular_dates_are_on_cycle }
import ./timing { place }

// A bond's line of places has four stretches: the first period, the regular periods, the last
// period and the time from maturity on. Places keep their order inside each, and the stretches meet
// end to end. So if the two dates are in different ones, it's enough that `earlier` isn't past the
// end of its own, and `later` isn't before the start of its own.
internal proof fn place_moves_forward(terms: Terms, first_end: Date, earlier: Date, later: Date) {
  require terms.day_count is :thirty_360, terms.issue <= earlier <= later
  require first_end <= terms.last_regular_date() <= terms.maturity

  claim place(terms, first_end, earlier) <= place(terms, first_end, later)

  spec cycle = terms.cycle()
  spec last = terms.last_regular_date()

  // The first period is counted from issue. Nothing comes before it, so only its end matters.
  count_moves_forward(cycle, terms.issue, earlier, later)
  count_moves_forward(cycle, terms.issue, earlier, first_end)

  // The regular periods run from `first_end` to `last`, and both dates may be outside them. They're
  // all that a zero-coupon bond has.
  regular_place_moves_forward(cycle, earlier, later)
  regular_place_moves_forward(cycle, first_end, later)
  regular_place_moves_forward(cycle, earlier, last)
  regular_place_moves_forward(cycle, first_end, last)

  // An odd last period is counted from `last`. Giving one date twice shows that its count isn't
  // negative.
  count_moves_forward(cycle, last, earlier, later)
  count_moves_forward(cycle, last, later, later)
  count_moves_forward(cycle, last, earlier, terms.maturity)
  count_moves_forward(cycle, last, terms.maturity, terms.maturity)

  // From maturity on, the count starts at maturity, and has no end.
  count_moves_forward(cycle, terms.maturity, earlier, later)
  count_moves_forward(cycle, terms.maturity, later, later)
}

// The days that `years_to_payment` divides, under the day counts whose year has a fixed length.
internal spec fn days_to(terms: Terms, first_end: Date, settlement: Date, paid: Date) -> Int {
  if paid <= settlement { return 0 }
  if terms.day_count is not :thirty_360 { return paid.day_number() - settlement.day_number() }
  place(terms, first_end, paid) - place(terms, first_end, settlement)
}

// Dividing two counts of days by a year's length keeps their order, however the floats round.
internal proof fn years_keep_order(a: Int, b: Int) {
  require 0 <= a <= b <= 10_000_000
  claim 0.0 <= F64(a) / 360.0 <= F64(b) / 360.0
  claim 0.0 <= F64(a) / 365.0 <= F64(b) / 365.0
}

// Any of a cycle's months can be its anchor.
internal proof fn same_cycle(a: Cycle, b: Cycle, date: Date) {
  require a.frequency == b.frequency, a.day == b.day
  require (a.anchor_month - b.anchor_month).floor_mod(a.frequency.months) == 0

  claim a.has(date) == b.has(date) and a.latest_month(date) == b.latest_month(date)

  claim regular_place(a, date) == regular_place(b, date)
}

// A period that starts on a coupon date, and ends by the last regular one, is a regular period.
internal proof fn inner_period_is_regular(terms: Terms, start: Date, end: Date, date: Date) {
  require terms.has_valid_dates(), terms.day_count is :thirty_360, terms.is_coupon_date(start)
  require start < end <= terms.last_regular_date(), start <= date <= end
  require every day: Date {
    if start < day < end { not terms.is_coupon_date(day) }
  }

  spec cycle = terms.cycle()
  claim regular_place(cycle, date) == regular_place(cycle, start) + terms.days(start, date)

  spec last = terms.last_regular_date()
  regular_dates_are_on_cycle(terms, start)
  prove cycle.has(start) and cycle.has(last)
  prove month_number(start) + cycle.frequency.months <= month_number(last)

  spec next = cycle.date_in(month_number(start) + cycle.frequency.months)
  prove cycle.has(next)
  prove start < next <= last

  // The next regular date is a coupon date, so the period can't run past it.
  prove terms.is_coupon_date(next) and date <= next
  regular_place_follows_period(cycle, start, date)
}
