// Moves a payment that's due on a weekend or a holiday to a business day.

import time { Date }

// A modified rule turns around if it would otherwise leave the month. `unadjusted` never moves a
// date, and doesn't consult the calendar.
pub type Roll = following | modified_following | preceding | modified_preceding | unadjusted

const earliest_date = Date { year: 0, month: 1, day: 1 }
const latest_date = Date { year: 9999, month: 12, day: 31 }

// Whether `paid` is the first business day on or after `due`, or none if there isn't one.
pub spec fn is_next(paid: Date?, due: Date, is_business_day: readonly fn(Date) -> Bool) -> Bool {
  (if paid is some(date) { due <= date and is_business_day(date) }) and every day: Date {
    if due <= day and is_business_day(day) { paid is some(date) and date <= day }
  }
}

// The same, for the last business day on or before `due`.
pub spec fn is_previous(
  paid: Date?,
  due: Date,
  is_business_day: readonly fn(Date) -> Bool,
) -> Bool {
  (if paid is some(date) { date <= due and is_business_day(date) }) and every day: Date {
    if day <= due and is_business_day(day) { paid is some(date) and day <= date }
  }
}

spec fn is_same_month(a: Date, b: Date) -> Bool { a.year == b.year and a.month == b.month }

// The rules for rolling, as claims state them.
pub spec fn is_rolled(
  paid: Date?,
  due: Date,
  roll: Roll,
  is_business_day: readonly fn(Date) -> Bool,
) -> Bool {
  opaque

  match roll {
    :following => is_next(paid, due, is_business_day)
    :preceding => is_previous(paid, due, is_business_day)
    :modified_following => if any day: Date {
      due <= day and is_same_month(day, due) and is_business_day(day)
    } {
      is_next(paid, due, is_business_day)
    } else {
      is_previous(paid, due, is_business_day)
    }
    :modified_preceding => if any day: Date {
      day <= due and is_same_month(day, due) and is_business_day(day)
    } {
      is_previous(paid, due, is_business_day)
    } else {
      is_next(paid, due, is_business_day)
    }
    :unadjusted => paid == due
  }
}

// Returns none if the calendar has no business day in the direction that the rule looks.
pub fn rolled(due: Date, roll: Roll, is_business_day: readonly fn(Date) -> Bool) -> Date? {
  claim if roll is :unadjusted or is_business_day(due) { result == due }
  claim if roll is not :unadjusted and result is some(date) { is_business_day(date) }
  claim is_rolled(result, due, roll, is_business_day)

  match roll {
    :following => first_business_day(due, latest_date, is_business_day)
    :modified_following => first_business_day(due, due.with_day(31), is_business_day)
      else first_business_day(due, earliest_date, is_business_day)
    :preceding => first_business_day(due, earliest_date, is_business_day)
    :modified_preceding => first_business_day(due, due.with_day(1), is_business_day)
      else first_business_day(due, latest_date, is_business_day)
    :unadjusted => due
  }
}

// Walks forward or backward from `from` to `to`, and includes both.
fn first_business_day(from: Date, to: Date, is_business_day: readonly fn(Date) -> Bool) -> Date? {
  claim if result is some(date) {
    is_business_day(date) and (from <= date <= to or to <= date <= from)
  }

  claim every day: Date {
    if from <= day <= to and is_business_day(day) { result is some(date) and date <= day }
  }

  claim every day: Date {
    if to <= day <= from and is_business_day(day) { result is some(date) and day <= date }
  }

  if is_business_day(from) { return from }

  distance = time.days_between(from, to)
  for days in 1..=distance.abs() {
    invariant every day: Date {
      if (from <= day <= to or to <= day <= from) and time.days_between(from, day).abs() < days {
        not is_business_day(day)
      }
    }

    date = from.plus_days(days * distance.sign()) else panic("it's between two valid dates")
    if is_business_day(date) { return date }
  }

  none
}
