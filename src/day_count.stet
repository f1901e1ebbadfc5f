// How each convention measures the time between two dates.

import time { Date }
import ./cycle { Cycle, days_in, is_month_end, month_number }

// `thirty_360` is the US rule, and `actual_actual` is the ICMA rule, which US Treasuries use.
pub type DayCount = thirty_360 | actual_360 | actual_365 | actual_actual

internal fn DayCount.days(self, cycle: Cycle, from: Date, to: Date) -> Int {
  match self {
    :thirty_360 => days_30_360(cycle, from, to)
    :actual_360 | :actual_365 | :actual_actual => time.days_between(from, to)
  }
}

internal fn DayCount.years(self, cycle: Cycle, from: Date, to: Date) -> F64 {
  // This is loose, since it only has to show that a coupon can't overflow.
  claim result.abs() <= 1e6

  match self {
    :thirty_360 | :actual_360 => F64(@days(cycle, from, to)) / 360.0
    :actual_365 => F64(@days(cycle, from, to)) / 365.0
    :actual_actual => cycle.periods_between(from, to) / F64(cycle.frequency.per_year)
  }
}

fn days_30_360(cycle: Cycle, from: Date, to: Date) -> Int {
  whole_months = 30 * (month_number(to) - month_number(from))

  // Every regular period is the same length, even if February has cut one of its dates short.
  if cycle.has(from) and cycle.has(to) { return whole_months }

  // February's last day stands in for the 30th only if the bond pays that late in the month.
  from_february = cycle.day >= 30 and is_february_end(from)
  from_day = if from_february { 30 } else { min(from.day, 30) }
  to_is_30th = (from_february and is_february_end(to)) or (from_day == 30 and to.day == 31)
  to_day = if to_is_30th { 30 } else { to.day }
  whole_months + to_day - from_day
}

// Counts 30/360 days up to a date through the cycle's regular periods, from a fixed start. This
// doesn't use a Date for the start of the date's period, since that may be before the year 0.
internal fn regular_place(cycle: Cycle, date: Date) -> Int {
  whole_months = 30 * month_number(date)

  // Regular dates are whole months apart, even if February has cut one short.
  if cycle.has(date) { return whole_months }

  // These periods all start on what counts as the 30th, so a 31st counts as the 30th too.
  if cycle.day >= 30 { return whole_months + min(date.day, 30) - 30 }

  // Any other period is counted from the day that it really starts on. That's the coupon day, or
  // February 28 if the month has no 29th. A 31st counts in full.
  whole_months + date.day - min(cycle.day, days_in(cycle.latest_month(date)))
}

// Within a regular period, and up to its end, places are as far apart as accrued days count them.
internal proof fn regular_place_follows_period(cycle: Cycle, start: Date, date: Date) {
  require cycle.has(start), start <= date
  require month_number(date) < month_number(start) + cycle.frequency.months
    or (month_number(date) == month_number(start) + cycle.frequency.months
      and date <= date.with_day(cycle.day))

  claim regular_place(cycle, date) == regular_place(cycle, start) + days_30_360(cycle, start, date)

  prove cycle.has(date) or cycle.latest_month(date) == month_number(start)
}

internal proof fn regular_place_moves_forward(cycle: Cycle, earlier: Date, later: Date) {
  claim if earlier <= later { regular_place(cycle, earlier) <= regular_place(cycle, later) }
}

internal proof fn count_moves_forward(cycle: Cycle, from: Date, earlier: Date, later: Date) {
  claim if from <= earlier <= later {
    0 <= days_30_360(cycle, from, earlier) <= days_30_360(cycle, from, later)
  }
}

fn is_february_end(date: Date) -> Bool { date.month == 2 and is_month_end(date) }
