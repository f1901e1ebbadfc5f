// Lists the dates on which a bond could be repaid, by a call or at maturity. The rules that the
// list is proved to follow are in ending_rules.stet.

import time { Date }
import ./accrual { chain_covers, chain_is_ordered }
import ./calls { check_calls, has_valid_calls }
import ./ending_rules {
  can_take_effect, gives_ending, is_call_ending, lists_endings, prevents_endings,
}
import ./problem { Problem }
import ./roll { is_rolled, rolled }
import ./schedule { Period, is_coupon_schedule }
import ./terms { Terms }

// A way for the bond to end. The amounts are per 100 of face value.
pub data Ending {
  // This isn't rolled.
  date: Date,
  // The call price, or the redemption at maturity.
  price: F64,
  // What has accrued in the unfinished period, and is paid with the price. On a coupon date it's
  // zero, since the coupon is paid as usual.
  interest: F64,
  payment_date: Date,
}

data Repayment { date: Date, price: F64 }

// Returns the endings that are left for a buyer, in date order. The last is maturity.
pub fn endings_of(
  terms: Terms,
  periods: [Period],
  settlement: Date,
  is_business_day: readonly fn(Date) -> Bool,
) -> List<Ending> {
  claim if succeeds { has_valid_calls(terms) }
  claim if succeeds and is_coupon_schedule(periods, terms) {
    lists_endings(result, terms, settlement)
  }

  claim if succeeds {
    result.size > 0 and identical(result[result.size - 1], at_maturity(terms, periods))
  }

  claim if succeeds and terms.calls.is_empty() { result.size == 1 }
  claim if succeeds and is_coupon_schedule(periods, terms) and every period in periods {
    is_rolled(period.payment_date, period.end, terms.roll, is_business_day)
  } {
    every ending in result {
      is_rolled(ending.payment_date, ending.date, terms.roll, is_business_day)
    }
  }

  claim if fails problem and is_coupon_schedule(periods, terms) {
    prevents_endings(problem, terms, settlement, is_business_day)
  }

  check_calls(terms)

  repayments = early_repayments(terms, periods, settlement)
  var endings = List<Ending>()
  for k, repayment in repayments {
    invariant endings.size == k
    invariant every j in 0..k {
      endings[j].date == repayments[j].date and identical(endings[j].price, repayments[j].price)
    }

    invariant every ending in endings {
      is_rolled(ending.payment_date, ending.date, terms.roll, is_business_day)
    }

    Repayment { date, price } = repayment
    proof chain_covers(periods, date)
    period = periods.first_where(each => each.contains(date)) else panic("the bond is outstanding")
    payment_date = rolled(date, terms.roll, is_business_day) else fail Problem.no_business_day(date)
    endings.push(Ending { date, price, interest: terms.interest(period.start, date), payment_date })
  }

  endings.push(at_maturity(terms, periods))
  endings
}

pub fn at_maturity(terms: Terms, periods: [Period]) -> Ending {
  payment_date = periods[periods.size - 1].payment_date
  Ending { date: terms.maturity, price: terms.redemption, interest: 0.0, payment_date }
}

// These are the endings that the calls before number `end` give, once each and in date order.
spec fn lists_repayments(
  repayments: [Repayment],
  terms: Terms,
  settlement: Date,
  end: Int,
) -> Bool {
  (every k in 1..repayments.size { repayments[k - 1].date < repayments[k].date })
    and (every each in repayments {
      terms.issue < each.date < (terms.calls.get(end)?.date else terms.maturity)
        and is_call_ending(terms, settlement, each.date, each.price)
    })
    and every i in 0..end {
      every date: Date {
        if gives_ending(terms, i, settlement, date) {
          any each in repayments { each.date == date }
        }
      }
    }
}

fn early_repayments(terms: Terms, periods: [Period], settlement: Date) -> List<Repayment> {
  spec is_valid = has_valid_calls(terms) and is_coupon_schedule(periods, terms)

  claim if is_valid {
    lists_repayments(result, terms, settlement, terms.calls.size)
  }

  claim if terms.calls.is_empty() { result.is_empty() }

  var repayments = List<Repayment>()
  for i, call in terms.calls {
    invariant if is_valid { lists_repayments(repayments, terms, settlement, i) }

    repayments.extend(dates_of_call(terms, i, periods, settlement)
      .map(date => Repayment { date, price: call.price }))
  }

  repayments
}

// Returns the dates on which call number `i` gives an ending.
fn dates_of_call(terms: Terms, i: Int, periods: [Period], settlement: Date) -> List<Date> {
  require 0 <= i < terms.calls.size

  spec is_valid = is_coupon_schedule(periods, terms)

  claim if is_valid {
    (every k in 1..result.size { result[k - 1] < result[k] })
      and every date: Date { result.has(date) == gives_ending(terms, i, settlement, date) }
  }

  // Even with no notice, a call has to come after settlement.
  earliest = settlement.plus_days(max(terms.notice_days, 1)) else return []
  call = terms.calls[i]
  if not call.is_continuous {
    return if earliest <= call.date { [call.date] } else { [] }
  }

  first = max(call.date, earliest)
  closes = terms.calls.get(i + 1)?.date else terms.maturity
  if first >= closes { return [] }

  // The prover can find this by itself, but it's why the loop below is right.
  prove every day: Date {
    can_take_effect(terms, i, settlement, day) == (first <= day < closes)
  }

  prove can_take_effect(terms, i, settlement, first)

  // The periods end in date order, so the dates that are added are in order too.
  proof chain_is_ordered(periods)
  var dates: List<Date> = [first]
  for at, period in periods {
    invariant dates.size > 0 and dates[0] == first
    invariant if is_valid {
      every date in dates { date == first or (at > 0 and date <= periods[at - 1].end) }
    }

    invariant if is_valid {
      every date in dates { gives_ending(terms, i, settlement, date) }
    }

    invariant every j in 0..at {
      if first < periods[j].end < closes { dates.has(periods[j].end) }
    }

    if first < period.end < closes { dates.push(period.end) }
  }

  // An issuer who's about to have to pay more may wait until the last day.
  if call.price < (terms.calls.get(i + 1)?.price else terms.redemption) {
    last = closes.plus_days(-1) else panic("the call is open before it closes")
    if last > dates[dates.size - 1] { dates.push(last) }
  }

  dates
}
