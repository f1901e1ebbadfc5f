// Helpers that the tests share.

import time { Date }
import ./terms { Terms }

pub fn on(text: Str) -> Date { Date.parse(text) else panic("{text} isn't a date") }

pub fn is_near(a: F64, b: F64, within: F64 = 1e-12) -> Bool { (a - b).abs() <= within }

// A 5% semiannual bond on actual/actual.
pub fn bond(issue: Str, maturity: Str) -> Terms {
  Terms {
    issue: on(issue),
    maturity: on(maturity),
    coupon_rate: 0.05,
    frequency: :semiannual,
    day_count: :actual_actual,
  }
}
