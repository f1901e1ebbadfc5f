// This file is only here for its proofs. A function that takes a calendar is proved for the
// calendars that it's given, so these give it any set of closed days at all. The other proofs that
// nothing calls are in src/promises.stet, which is imported so that it's proved with these.

import time { Date }
import ./bondyield { Accrual, Analysis, Period, PriceToWorst, Problem, Terms, YieldToWorst }
import ./src/promises

pub fn schedule_on_any_calendar(terms: Terms, closed: Set<Date>) -> List<Period> fails Problem {
  claim never panics
  claim terminates

  bondyield.coupon_schedule(terms, date => not closed.has(date))
}

pub fn accrued_on_any_calendar(terms: Terms, settlement: Date, closed: Set<Date>) -> Accrual
    fails Problem {
  claim never panics
  claim terminates

  bondyield.accrued(terms, settlement, date => not closed.has(date))
}

pub fn price_on_any_calendar(terms: Terms, settlement: Date, yield: F64, closed: Set<Date>) -> F64
    fails Problem {
  claim never panics
  claim terminates

  bondyield.price_at_yield(terms, settlement, yield, date => not closed.has(date))
}

pub fn analysis_on_any_calendar(
  terms: Terms,
  settlement: Date,
  price: F64,
  tolerance: F64,
  closed: Set<Date>,
) -> Analysis fails Problem {
  claim never panics
  claim terminates

  bondyield.analyze(terms, settlement, price, date => not closed.has(date), tolerance)
}

pub fn yield_to_worst_on_any_calendar(
  terms: Terms,
  settlement: Date,
  price: F64,
  tolerance: F64,
  closed: Set<Date>,
) -> YieldToWorst fails Problem {
  claim never panics
  claim terminates

  bondyield.yield_to_worst(terms, settlement, price, date => not closed.has(date), tolerance)
}

pub fn price_to_worst_on_any_calendar(
  terms: Terms,
  settlement: Date,
  yield: F64,
  tolerance: F64,
  closed: Set<Date>,
) -> PriceToWorst fails Problem {
  claim never panics
  claim terminates

  bondyield.price_to_worst(terms, settlement, yield, date => not closed.has(date), tolerance)
}
