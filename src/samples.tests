// Helpers that the tests share.

import time { Date }
import ./terms { Terms }

pub fn on(text: Str) -> Date { Date.parse(text) else panic("{text} isn't a date") }

// A 5% semiannual bond.
pub fn bond(issue: Str, maturity: Str) -> Terms {
  Terms { issue: on(issue), maturity: on(maturity), frequency: :semiannual }
}
