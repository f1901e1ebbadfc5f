// Short ways to make the package's requests, which several files of tests share.

import bondyield { Terms, YieldToWorst, is_weekday }
import time { Date }
import /src/samples { on }

pub fn yield_of(terms: Terms, settlement: Str, price: F64) -> F64 {
  bondyield.analyze(terms, on(settlement), price, is_weekday).yield_to_maturity
}

pub fn bought(terms: Terms, settlement: Str, price: F64) -> YieldToWorst {
  bondyield.yield_to_worst(terms, on(settlement), price, is_weekday)
}

// The worst ending's date, and the yield.
pub fn worst_of(found: YieldToWorst) -> Text { "{found.worst.date} {found.yield.to_fixed(6)}" }

// What the four requests to maturity return. Only `analyze` may refuse, since the price that it's
// given may have no yield.
pub fn answers_to_maturity(
  terms: Terms,
  settlement: Date,
  is_business_day: readonly fn(Date) -> Bool,
) -> List<Text> {
  [
    "{bondyield.coupon_schedule(terms, is_business_day)}",
    "{bondyield.accrued(terms, settlement, is_business_day)}",
    "{bondyield.price_at_yield(terms, settlement, 0.07, is_business_day)}",
    "{bondyield.analyze(terms, settlement, 99.0, is_business_day)}" catch problem { "{problem}" },
  ]
}
