// Moves a payment that's due on a weekend or a holiday to a business day.

import time { Date }

// A modified rule turns around if it would otherwise leave the month. `unadjusted` never moves a
// date, and doesn't consult the calendar.
pub type Roll = following | modified_following | preceding | modified_preceding | unadjusted

const earliest_date = Date { year: 0, month: 1, day: 1 }
const latest_date = Date { year: 9999, month: 12, day: 31 }

// Returns none if the calendar has no business day in the direction that the rule looks.
pub fn rolled(due: Date, roll: Roll, is_business_day: readonly fn(Date) -> Bool) -> Date? {
  claim if roll is :unadjusted or is_business_day(due) { result == due }
  claim if roll is not :unadjusted and result is some(date) { is_business_day(date) }

  match roll {
    :following => first_business_day(due, latest_date, is_business_day)
    :modified_following => first_business_day(due, due.with_day(31), is_business_day)
      else first_business_day(due, earliest_date, is_business_day)
    :preceding => first_business_day(due, earliest_date, is_business_day)
    :modified_preceding => first_business_day(due, due.with_day(1), is_business_day)
      else first_business_day(due, latest_date, is_business_day)
    :unadjusted => due
  }
}

// Walks forward or backward from `from` to `to`, and includes both.
fn first_business_day(from: Date, to: Date, is_business_day: readonly fn(Date) -> Bool) -> Date? {
  if is_business_day(from) { return from }

  distance = time.days_between(from, to)
  for days in 1..=distance.abs() {
    date = from.plus_days(days * distance.sign()) else panic("it's between two valid dates")
    if is_business_day(date) { return date }
  }

  none
}
