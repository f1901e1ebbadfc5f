// The dates on which a bond could be repaid, by a call or at maturity.

import time { Date }
import ./accrual { chain_covers, chain_is_ordered }
import ./problem { Problem }
import ./roll { is_rolled, rolled }
import ./schedule { Period, is_coupon_schedule }
import ./terms { Call, Terms }

// A way for the bond to end. The amounts are per 100 of face value.
pub data Ending {
  // This isn't rolled.
  date: Date,
  // The call price, or the redemption at maturity.
  price: F64,
  // What has accrued in the unfinished period, and is paid with the price. On a coupon date it's
  // zero, since the coupon is paid as usual.
  interest: F64,
  payment_date: Date,
}

data Repayment { date: Date, price: F64 }

// The next few functions are the rules for calls, as claims state them.

spec fn is_in_order(terms: Terms, i: Int) -> Bool {
  terms.calls.get(i) is some(call)
    and terms.issue < call.date < terms.maturity
    and if terms.calls.get(i - 1) is some(previous) { previous.date < call.date }
}

spec fn has_valid_price(call: Call) -> Bool { call.price.is_finite() and call.price > 0.0 }

spec fn are_valid_before(terms: Terms, end: Int) -> Bool {
  every i, call in terms.calls {
    if i < end { is_in_order(terms, i) and has_valid_price(call) }
  }
}

pub spec fn has_valid_calls(terms: Terms) -> Bool {
  terms.notice_days >= 0 and are_valid_before(terms, terms.calls.size)
}

// Whether `problem` is a true fault of the notice period, or of the first call that has one.
pub spec fn has_call_fault(terms: Terms, problem: Problem) -> Bool {
  if problem is :invalid_notice { return terms.notice_days < 0 }

  any i, call in terms.calls {
    are_valid_before(terms, i) and match problem {
      :call_out_of_order(date) => date == call.date and not is_in_order(terms, i)
      :invalid_call_price(date) => date == call.date and not has_valid_price(call)
      else => false
    }
  }
}

// Whether call number `i` could take effect on this date.
spec fn can_take_effect(terms: Terms, i: Int, settlement: Date, date: Date) -> Bool {
  terms.calls.get(i) is some(call)
    and settlement < date
    and date.day_number() - settlement.day_number() >= terms.notice_days
    and if call.is_continuous {
      call.date
        <= date
        < if terms.calls.get(i + 1) is some(next) { next.date } else { terms.maturity }
    } else {
      date == call.date
    }
}

// Whether the price that follows call number `i` is higher than its own.
spec fn price_rises_after(terms: Terms, i: Int) -> Bool {
  terms.calls.get(i) is some(call)
    and call.price
      < if terms.calls.get(i + 1) is some(next) { next.price } else { terms.redemption }
}

// Of the days that a call could take effect, it gives an ending on the first, on each coupon date,
// and on the last if the price then rises.
spec fn gives_ending(terms: Terms, i: Int, settlement: Date, date: Date) -> Bool {
  can_take_effect(terms, i, settlement, date)
    and (terms.is_coupon_date(date)
      or (every day: Date {
        if can_take_effect(terms, i, settlement, day) { date <= day }
      })
      or (price_rises_after(terms, i) and every day: Date {
        if can_take_effect(terms, i, settlement, day) { day <= date }
      }))
}

spec fn is_call_ending(terms: Terms, settlement: Date, date: Date, price: F64) -> Bool {
  any i, call in terms.calls {
    gives_ending(terms, i, settlement, date) and identical(price, call.price)
  }
}

// Each ending that the rules allow is there once, at its price, and in date order. No other is.
pub spec fn lists_endings(endings: [Ending], terms: Terms, settlement: Date) -> Bool {
  opaque

  endings.last() is some(last)
    and last.date == terms.maturity
    and identical(last.price, terms.redemption)
    and (every k in 1..endings.size { endings[k - 1].date < endings[k].date })
    and (every k in 0..endings.size - 1 {
      is_call_ending(terms, settlement, endings[k].date, endings[k].price)
    })
    and every i in 0..terms.calls.size {
      every date: Date {
        if gives_ending(terms, i, settlement, date) {
          any ending in endings { ending.date == date }
        }
      }
    }
}

// Whether `problem` is a true reason for a bond that has a schedule to have no list of endings.
pub spec fn prevents_endings(
  problem: Problem,
  terms: Terms,
  settlement: Date,
  is_business_day: readonly fn(Date) -> Bool,
) -> Bool {
  if problem is :no_business_day(date) {
    (any i in 0..terms.calls.size { gives_ending(terms, i, settlement, date) })
      and is_rolled(none, date, terms.roll, is_business_day)
  } else {
    has_call_fault(terms, problem)
  }
}

// Returns the endings that are left for a buyer, in date order. The last is maturity.
pub fn endings_of(
  terms: Terms,
  periods: [Period],
  settlement: Date,
  is_business_day: readonly fn(Date) -> Bool,
) -> List<Ending> {
  claim if succeeds { has_valid_calls(terms) }
  claim if succeeds and is_coupon_schedule(periods, terms) {
    lists_endings(result, terms, settlement)
  }

  claim if succeeds {
    result.size > 0 and identical(result[result.size - 1], at_maturity(terms, periods))
  }

  claim if succeeds and terms.calls.is_empty() { result.size == 1 }
  claim if succeeds and is_coupon_schedule(periods, terms) and every period in periods {
    is_rolled(period.payment_date, period.end, terms.roll, is_business_day)
  } {
    every ending in result {
      is_rolled(ending.payment_date, ending.date, terms.roll, is_business_day)
    }
  }

  claim if fails problem and is_coupon_schedule(periods, terms) {
    prevents_endings(problem, terms, settlement, is_business_day)
  }

  check_calls(terms)

  repayments = early_repayments(terms, periods, settlement)
  var endings = List<Ending>()
  for k, repayment in repayments {
    invariant endings.size == k
    invariant every j in 0..k {
      endings[j].date == repayments[j].date and identical(endings[j].price, repayments[j].price)
    }

    invariant every ending in endings {
      is_rolled(ending.payment_date, ending.date, terms.roll, is_business_day)
    }

    Repayment { date, price } = repayment
    proof chain_covers(periods, date)
    period = periods.first_where(each => each.contains(date)) else panic("the bond is outstanding")
    payment_date = rolled(date, terms.roll, is_business_day) else fail Problem.no_business_day(date)
    endings.push(Ending { date, price, interest: terms.interest(period.start, date), payment_date })
  }

  endings.push(at_maturity(terms, periods))
  endings
}

pub fn at_maturity(terms: Terms, periods: [Period]) -> Ending {
  payment_date = periods[periods.size - 1].payment_date
  Ending { date: terms.maturity, price: terms.redemption, interest: 0.0, payment_date }
}

fn check_calls(terms: Terms) {
  claim succeeds == has_valid_calls(terms)
  claim if fails problem { has_call_fault(terms, problem) }

  if terms.notice_days < 0 { fail Problem.invalid_notice }

  var previous = terms.issue
  for i, call in terms.calls {
    invariant are_valid_before(terms, i)
    invariant previous == if i > 0 { terms.calls[i - 1].date } else { terms.issue }

    if not (previous < call.date < terms.maturity) { fail Problem.call_out_of_order(call.date) }
    if not (0.0 < call.price < F64.infinity()) { fail Problem.invalid_call_price(call.date) }
    previous = call.date
  }
}

// These are the endings that the calls before number `end` give, once each and in date order.
spec fn lists_repayments(
  repayments: [Repayment],
  terms: Terms,
  settlement: Date,
  end: Int,
) -> Bool {
  (every k in 1..repayments.size { repayments[k - 1].date < repayments[k].date })
    and (every each in repayments {
      terms.issue < each.date < (terms.calls.get(end)?.date else terms.maturity)
        and is_call_ending(terms, settlement, each.date, each.price)
    })
    and every i in 0..end {
      every date: Date {
        if gives_ending(terms, i, settlement, date) {
          any each in repayments { each.date == date }
        }
      }
    }
}

fn early_repayments(terms: Terms, periods: [Period], settlement: Date) -> List<Repayment> {
  spec is_valid = has_valid_calls(terms) and is_coupon_schedule(periods, terms)

  claim if is_valid {
    lists_repayments(result, terms, settlement, terms.calls.size)
  }

  claim if terms.calls.is_empty() { result.is_empty() }

  var repayments = List<Repayment>()
  for i, call in terms.calls {
    invariant if is_valid { lists_repayments(repayments, terms, settlement, i) }

    repayments.extend(dates_of_call(terms, i, periods, settlement)
      .map(date => Repayment { date, price: call.price }))
  }

  repayments
}

// Returns the dates on which call number `i` gives an ending.
fn dates_of_call(terms: Terms, i: Int, periods: [Period], settlement: Date) -> List<Date> {
  require 0 <= i < terms.calls.size

  spec is_valid = is_coupon_schedule(periods, terms)

  claim if is_valid {
    (every k in 1..result.size { result[k - 1] < result[k] })
      and every date: Date { result.has(date) == gives_ending(terms, i, settlement, date) }
  }

  // Even with no notice, a call has to come after settlement.
  earliest = settlement.plus_days(max(terms.notice_days, 1)) else return []
  call = terms.calls[i]
  if not call.is_continuous {
    return if earliest <= call.date { [call.date] } else { [] }
  }

  first = max(call.date, earliest)
  closes = terms.calls.get(i + 1)?.date else terms.maturity
  if first >= closes { return [] }

  // The prover can find this by itself, but it's why the loop below is right.
  prove every day: Date {
    can_take_effect(terms, i, settlement, day) == (first <= day < closes)
  }

  prove can_take_effect(terms, i, settlement, first)

  // The periods end in date order, so the dates that are added are in order too.
  proof chain_is_ordered(periods)
  var dates: List<Date> = [first]
  for at, period in periods {
    invariant dates.size > 0 and dates[0] == first
    invariant if is_valid {
      every date in dates { date == first or (at > 0 and date <= periods[at - 1].end) }
    }

    invariant if is_valid {
      every date in dates { gives_ending(terms, i, settlement, date) }
    }

    invariant every j in 0..at {
      if first < periods[j].end < closes { dates.has(periods[j].end) }
    }

    if first < period.end < closes { dates.push(period.end) }
  }

  // An issuer who's about to have to pay more may wait until the last day.
  if call.price < (terms.calls.get(i + 1)?.price else terms.redemption) {
    last = closes.plus_days(-1) else panic("the call is open before it closes")
    if last > dates[dates.size - 1] { dates.push(last) }
  }

  dates
}
