// Which endings a bond has, as claims state it. This shares nothing with the code in ending.stet on
// purpose, so that one slip can't change both.

import time { Date }
import ./calls { has_call_fault }
import ./ending { Ending }
import ./problem { Problem }
import ./roll { is_rolled }
import ./terms { Terms }

// Whether call number `i` could take effect on this date.
pub spec fn can_take_effect(terms: Terms, i: Int, settlement: Date, date: Date) -> Bool {
  terms.calls.get(i) is some(call)
    and settlement < date
    and date.day_number() - settlement.day_number() >= terms.notice_days
    and if call.is_continuous {
      call.date
        <= date
        < if terms.calls.get(i + 1) is some(next) { next.date } else { terms.maturity }
    } else {
      date == call.date
    }
}

// Whether the price that follows call number `i` is higher than its own.
pub spec fn price_rises_after(terms: Terms, i: Int) -> Bool {
  terms.calls.get(i) is some(call)
    and call.price
      < if terms.calls.get(i + 1) is some(next) { next.price } else { terms.redemption }
}

// Of the days that a call could take effect, it gives an ending on the first, on each coupon date,
// and on the last if the price then rises.
pub spec fn gives_ending(terms: Terms, i: Int, settlement: Date, date: Date) -> Bool {
  can_take_effect(terms, i, settlement, date)
    and (terms.is_coupon_date(date)
      or (every day: Date {
        if can_take_effect(terms, i, settlement, day) { date <= day }
      })
      or (price_rises_after(terms, i) and every day: Date {
        if can_take_effect(terms, i, settlement, day) { day <= date }
      }))
}

pub spec fn is_call_ending(terms: Terms, settlement: Date, date: Date, price: F64) -> Bool {
  any i, call in terms.calls {
    gives_ending(terms, i, settlement, date) and identical(price, call.price)
  }
}

// Each ending that the rules allow is there once, at its price, and in date order. No other is.
pub spec fn lists_endings(endings: [Ending], terms: Terms, settlement: Date) -> Bool {
  opaque

  endings.last() is some(last)
    and last.date == terms.maturity
    and identical(last.price, terms.redemption)
    and (every k in 1..endings.size { endings[k - 1].date < endings[k].date })
    and (every k in 0..endings.size - 1 {
      is_call_ending(terms, settlement, endings[k].date, endings[k].price)
    })
    and every i in 0..terms.calls.size {
      every date: Date {
        if gives_ending(terms, i, settlement, date) {
          any ending in endings { ending.date == date }
        }
      }
    }
}

// Whether `problem` is a true reason for a bond that has a schedule to have no list of endings.
pub spec fn prevents_endings(
  problem: Problem,
  terms: Terms,
  settlement: Date,
  is_business_day: readonly fn(Date) -> Bool,
) -> Bool {
  if problem is :no_business_day(date) {
    (any i in 0..terms.calls.size { gives_ending(terms, i, settlement, date) })
      and is_rolled(none, date, terms.roll, is_business_day)
  } else {
    has_call_fault(terms, problem)
  }
}
