// The dates on which a bond's regular coupons fall, continued without end in both directions.
//
// Months are numbered from January of the year 0, so that stepping through a cycle is addition.

import time { Date }

pub table Frequency | per_year: Int | months: Int {
  annual            | 1             | 12
  semiannual        | 2             | 6
  quarterly         | 4             | 3
}

pub type MonthNumber = Int where 0 <= it < 120_000

// A cycle has a date in `anchor_month`, and in every month that's a whole number of periods from
// it. A month that's too short for `day` uses its last day, so 31 means the end of every month.
pub data Cycle { frequency: Frequency, anchor_month: MonthNumber, day: time.Day }

pub fn month_number(date: Date) -> MonthNumber { date.year * 12 + date.month - 1 }

pub fn is_month_end(date: Date) -> Bool { date.day == time.days_in_month(date.year, date.month) }

// Returns the date that a coupon would have in this month.
pub fn Cycle.date_in(self, month: MonthNumber) -> Date {
  claim month_number(result) == month

  Date { year: month / 12, month: month % 12 + 1, day: 1 }.with_day(@day)
}

pub fn Cycle.has(self, date: Date) -> Bool {
  month = month_number(date)
  (month - @anchor_month).floor_mod(@frequency.months) == 0 and date == @date_in(month)
}

// Returns the month of the cycle's latest date that isn't after `date`. It's negative if that falls
// before the year 0.
pub fn Cycle.latest_month(self, date: Date) -> Int {
  claim 0 <= month_number(date) - result <= @frequency.months

  month = month_number(date)
  latest = if date.day < @date_in(month).day { month - 1 } else { month }
  latest - (latest - @anchor_month).floor_mod(@frequency.months)
}

// Measures time in regular periods. Each day counts as an equal share of the period that it's in.
pub fn Cycle.periods_between(self, from: Date, to: Date) -> F64 {
  // This is loose, since it only has to show that a coupon can't overflow.
  claim -1e5 <= result <= 1e5

  whole_periods = (@latest_month(to) - @latest_month(from)) / @frequency.months
  prove -41_000 <= whole_periods <= 41_000
  proof total_is_bounded(F64(whole_periods), @share_elapsed(to), @share_elapsed(from))
  F64(whole_periods) + (@share_elapsed(to) - @share_elapsed(from))
}

proof fn total_is_bounded(whole: F64, added: F64, removed: F64) {
  require -41_000.0 <= whole <= 41_000.0, -10.0 <= added <= 10.0, -10.0 <= removed <= 10.0
  claim -1e5 <= whole + (added - removed) <= 1e5
}

// Returns how far a date is through its regular period, from 0 up to 1. This doesn't use Dates for
// the period's ends, since they may be outside the years that a Date can hold.
fn Cycle.share_elapsed(self, date: Date) -> F64 {
  // This is loose too, and is only there for the claim on `periods_between`.
  claim -10.0 <= result <= 10.0

  start = @latest_month(date)
  end = start + @frequency.months
  start_day = min(@day, days_in(start))
  elapsed = days_in_months(start, month_number(date)) + date.day - start_day
  length = days_in_months(start, end) + min(@day, days_in(end)) - start_day
  prove 0 <= month_number(date) - start <= 12
  prove -31 <= elapsed <= 410
  prove 80 <= length <= 380
  prove -31.0 <= F64(elapsed) <= 410.0
  prove 80.0 <= F64(length) <= 380.0
  F64(elapsed) / F64(length)
}

internal fn days_in(month: Int) -> Int {
  time.days_in_month(month.floor_div(12), month.floor_mod(12) + 1)
}

fn days_in_months(first: Int, end: Int) -> Int {
  claim if first <= end { 28 * (end - first) <= result <= 31 * (end - first) }

  var days = 0
  for month in first..end { days += days_in(month) }
  days
}
