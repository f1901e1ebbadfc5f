// The dates, bonds and comparisons that the tests share.

import time { Date }
import ./day_count { DayCount }
import ./terms { Call, Terms }

pub fn on(text: Str) -> Date { Date.parse(text) else panic("{text} isn't a date") }

pub fn is_near(a: F64, b: F64, within: F64 = 1e-12) -> Bool { (a - b).abs() <= within }

// Compares ten digits of a large number, or ten places of a small one.
pub fn agrees(a: F64, b: F64) -> Bool {
  if b.is_finite() { (a - b).abs() <= 1e-10 * max(1.0, b.abs()) } else { a == b }
}

// A semiannual bond. Its other terms are the package's defaults.
pub fn bond(
  issue: Str,
  maturity: Str,
  coupon_rate: F64 = 0.05,
  day_count: DayCount = :actual_actual,
) -> Terms {
  Terms { issue: on(issue), maturity: on(maturity), coupon_rate, frequency: :semiannual, day_count }
}

// Published prices and closed forms take no notice of weekends.
pub fn unrolled(terms: Terms) -> Terms { Terms { ..terms, roll: :unadjusted } }

pub fn call_on(date: Str, price: F64) -> Call {
  Call { date: on(date), price, is_continuous: false }
}

pub fn call_from(date: Str, price: F64) -> Call {
  Call { date: on(date), price, is_continuous: true }
}

// A 5% bond that can be called at par in its last ten years.
pub fn par_callable() -> Terms {
  Terms {
    ..bond("2024-06-01", "2044-06-01", 0.05, :thirty_360),
    calls: [call_from("2034-06-01", 100.0)],
  }
}

// An 8% bond whose call price steps down each year.
pub fn step_callable() -> Terms {
  Terms {
    ..bond("2024-03-15", "2031-03-15", 0.08, :thirty_360),
    calls: [
      call_from("2027-03-15", 104.0),
      call_from("2028-03-15", 102.0),
      call_from("2029-03-15", 100.0),
    ],
  }
}
