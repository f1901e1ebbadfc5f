// Lists the dates on which a bond could be repaid, by a call or at maturity. The rules that the
// list is proved to follow are in ending_rules.stet.

import time { Date }
import ./calls { check_calls, has_valid_calls }
import ./ending_lemmas { lists_call_endings, lists_dates, one_more_call }
import ./ending_rules {
  can_take_effect, gives_ending, lists_endings, prevents_endings, price_rises_after,
}
import ./problem { Problem }
import ./roll { is_rolled, rolled }
import ./schedule { Period, chain_covers, chain_is_ordered, is_coupon_schedule }
import ./terms { Terms }

// A way for the bond to end. The amounts are per 100 of face value.
pub data Ending {
  // This isn't rolled.
  date: Date,
  // The call price, or the redemption at maturity.
  price: F64,
  // What has accrued in the unfinished period, and is paid with the price. On a coupon date it's
  // zero, since the coupon is paid as usual.
  interest: F64,
  payment_date: Date,
}

// Returns the endings that are left for a buyer, in date order. The last is maturity.
//
// This finds the coupon dates in `periods`, and the rules find them in `terms`. So the claims here
// and below only hold if those are the bond's own periods, as they are for every request. That
// can't be a `proved require`, which each program that adds the package would have to prove (rule
// 14 in NOTES.md).
pub fn endings_of(
  terms: Terms,
  periods: [Period],
  settlement: Date,
  is_business_day: readonly fn(Date) -> Bool,
) -> List<Ending> {
  spec are_own_periods = is_coupon_schedule(periods, terms)

  claim if succeeds { has_valid_calls(terms) }
  claim if succeeds and are_own_periods { lists_endings(result, terms, settlement) }

  claim if succeeds {
    result.size > 0 and identical(result[result.size - 1], at_maturity(terms, periods))
  }

  claim if succeeds and terms.calls.is_empty() { result.size == 1 }
  claim if succeeds and are_own_periods and every period in periods {
    is_rolled(period.payment_date, period.end, terms.roll, is_business_day)
  } {
    every ending in result {
      is_rolled(ending.payment_date, ending.date, terms.roll, is_business_day)
    }
  }

  claim if fails problem and are_own_periods {
    prevents_endings(problem, terms, settlement, is_business_day)
  }

  check_calls(terms)

  var endings = List<Ending>()
  for i, call in terms.calls {
    invariant if i == 0 { endings.is_empty() }
    invariant if are_own_periods { lists_call_endings(endings, terms, settlement, i) }
    invariant every ending in endings {
      is_rolled(ending.payment_date, ending.date, terms.roll, is_business_day)
    }

    dates = dates_of_call(terms, i, periods, settlement)
    spec earlier = endings
    for date in dates {
      endings.push(called_on(date, call.price, terms, periods, is_business_day))
    }

    proof one_more_call(endings, earlier, dates, terms, settlement, i)
  }

  endings.push(at_maturity(terms, periods))
  endings
}

pub fn at_maturity(terms: Terms, periods: [Period]) -> Ending {
  payment_date = periods[periods.size - 1].payment_date
  Ending { date: terms.maturity, price: terms.redemption, interest: 0.0, payment_date }
}

fn called_on(
  date: Date,
  price: F64,
  terms: Terms,
  periods: [Period],
  is_business_day: readonly fn(Date) -> Bool,
) -> Ending {
  claim if succeeds {
    result.date == date
      and identical(result.price, price)
      and is_rolled(result.payment_date, date, terms.roll, is_business_day)
  }

  claim if fails problem {
    problem is :no_business_day(due)
      and due == date
      and is_rolled(none, date, terms.roll, is_business_day)
  }

  proof chain_covers(periods, date)
  period = periods.first_where(each => each.contains(date)) else panic("the bond is outstanding")
  payment_date = rolled(date, terms.roll, is_business_day) else fail Problem.no_business_day(date)
  Ending { date, price, interest: terms.interest(period.start, date), payment_date }
}

// Returns the dates on which call number `i` gives an ending. Of the days that it could take
// effect, those are the first, each coupon date, and the last if the price then rises.
//
// This and `window_of` are inlined so that the end of the notice is worked out once for all calls.
inline fn dates_of_call(terms: Terms, i: Int, periods: [Period], settlement: Date) -> List<Date> {
  require 0 <= i < terms.calls.size

  spec are_own_periods = is_coupon_schedule(periods, terms)

  claim if are_own_periods { lists_dates(result, terms, i, settlement) }

  Window { first, last, price_then_rises } = window_of(terms, i, settlement) else return []

  // This is the rule in the window's terms, which the code below follows.
  prove can_take_effect(terms, i, settlement, first) and can_take_effect(terms, i, settlement, last)
  prove every day: Date {
    gives_ending(terms, i, settlement, day)
      == (first <= day <= last
        and (day == first or terms.is_coupon_date(day) or (price_then_rises and day == last)))
  }

  if first == last { return [first] }

  // The periods end in date order, so the dates that are added are in order too.
  proof chain_is_ordered(periods)
  var dates: List<Date> = [first]
  for at, period in periods {
    invariant dates.size > 0 and dates[0] == first
    invariant if are_own_periods {
      every date in dates { date == first or (at > 0 and date <= periods[at - 1].end) }
    }

    invariant if are_own_periods {
      every date in dates { gives_ending(terms, i, settlement, date) }
    }

    invariant every j in 0..at {
      if first < periods[j].end <= last { dates.has(periods[j].end) }
    }

    if first < period.end <= last { dates.push(period.end) }
  }

  if price_then_rises { dates.push_unique(last) }
  dates
}

// A call could take effect on any day from `first` to `last`. An issuer who's then about to have to
// pay more may wait until the last.
data Window { first: Date, last: Date, price_then_rises: Bool }

// Returns none if call number `i` closes before the notice runs out.
inline fn window_of(terms: Terms, i: Int, settlement: Date) -> Window? {
  require 0 <= i < terms.calls.size

  claim every day: Date {
    can_take_effect(terms, i, settlement, day)
      == (result is some(window) and window.first <= day <= window.last)
  }

  claim if result is some(window) {
    window.first <= window.last and window.price_then_rises == price_rises_after(terms, i)
  }

  call = terms.calls[i]
  (next_date, next_price) = match terms.calls.get(i + 1) {
    some(next) => (next.date, next.price)
    none => (terms.maturity, terms.redemption)
  }

  // Even with no notice, a call has to come after settlement.
  first = max(call.date, try settlement.plus_days(max(terms.notice_days, 1)))
  last = if call.is_continuous { try next_date.plus_days(-1) } else { call.date }
  if last < first { return none }

  Window { first, last, price_then_rises: call.price < next_price }
}
