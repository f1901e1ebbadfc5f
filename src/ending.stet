// The dates on which a bond could be repaid, by a call or at maturity.

import time { Date }
import ./problem { Problem }
import ./roll { rolled }
import ./schedule { Period }
import ./terms { Terms }

// A way for the bond to end. The amounts are per 100 of face value.
pub data Ending {
  // This isn't rolled.
  date: Date,
  // The call price, or the redemption at maturity.
  price: F64,
  // What has accrued in the unfinished period, and is paid with the price. On a coupon date it's
  // zero, since the coupon is paid as usual.
  interest: F64,
  payment_date: Date,
}

data Repayment { date: Date, price: F64 }

// Returns the endings that are left for a buyer, in date order. The last is maturity.
pub fn endings_of(
  terms: Terms,
  periods: [Period],
  settlement: Date,
  is_business_day: readonly fn(Date) -> Bool,
) -> List<Ending> {
  check_calls(terms)

  var endings = List<Ending>()
  for repayment in early_repayments(terms, periods, settlement) {
    Repayment { date, price } = repayment
    period = periods.first_where(each => each.contains(date)) else panic("the bond is outstanding")
    payment_date = rolled(date, terms.roll, is_business_day) else fail Problem.no_business_day(date)
    endings.push(Ending { date, price, interest: terms.interest(period.start, date), payment_date })
  }

  endings.push(at_maturity(terms, periods))
  endings
}

pub fn at_maturity(terms: Terms, periods: [Period]) -> Ending {
  payment_date = periods[periods.size - 1].payment_date
  Ending { date: terms.maturity, price: terms.redemption, interest: 0.0, payment_date }
}

fn check_calls(terms: Terms) {
  if terms.notice_days < 0 { fail Problem.invalid_notice }

  var previous = terms.issue
  for call in terms.calls {
    if not (previous < call.date < terms.maturity) { fail Problem.call_out_of_order(call.date) }
    if not (0.0 < call.price < F64.infinity()) { fail Problem.invalid_call_price(call.date) }
    previous = call.date
  }
}

fn early_repayments(terms: Terms, periods: [Period], settlement: Date) -> List<Repayment> {
  // Even with no notice, a call has to come after settlement.
  earliest = settlement.plus_days(max(terms.notice_days, 1)) else return []

  var repayments = List<Repayment>()
  for i, call in terms.calls {
    first = max(call.date, earliest)
    closes = terms.calls.get(i + 1)?.date else terms.maturity
    is_open = if call.is_continuous { first < closes } else { first == call.date }
    if not is_open { continue }

    repayments.push(Repayment { date: first, price: call.price })
    if not call.is_continuous { continue }

    for period in periods {
      if first < period.end < closes {
        repayments.push(Repayment { date: period.end, price: call.price })
      }
    }
  }

  repayments
}
