// The price formula: what a buyer's payments are worth at a yield.

import time { Date }
import extra/dual { Dual, Elementary }
import ./accrual { Accrual }
import ./ending { Ending }
import ./problem { Problem }
import ./schedule { Period }
import ./terms { Terms }
import ./timing { years_to_payment }

// `years` is the time from settlement to the payment, by the bond's day count.
data CashFlow { amount: F64, years: F64 }

// What a buyer has once a trade settles, up to one ending. The calendar plays no further part.
pub type Holding {
  pub readonly accrued: Accrual,
  flows: List<CashFlow>,
  pub readonly periods_per_year: F64,
}
  claim @periods_per_year == 1.0 or @periods_per_year == 2.0 or @periods_per_year == 4.0

pub fn Holding.new(
  terms: Terms,
  periods: [Period],
  settlement: Date,
  accrued: Accrual,
  ending: Ending,
) -> Holding {
  claim identical(result.accrued, accrued)
  claim result.periods_per_year == F64(terms.frequency.per_year)

  var flows = List<CashFlow>()
  for period in periods {
    if period.end <= settlement { continue }

    (interest, payment_date) = if ending.date < period.end {
      (ending.interest, ending.payment_date)
    } else {
      (period.coupon, period.payment_date)
    }

    years = years_to_payment(terms, periods[0].end, settlement, payment_date)

    // An empty payment is left out, since zero times an overflowed discount factor would be NaN.
    if interest > 0.0 { flows.push(CashFlow { amount: interest, years }) }
    if ending.date <= period.end {
      flows.push(CashFlow { amount: ending.price, years })
      break
    }
  }

  Holding { accrued, flows, periods_per_year: F64(terms.frequency.per_year) }
}

// The rule for a yield, as claims state it.
pub spec fn is_valid_yield(yield: F64, terms: Terms) -> Bool {
  -F64(terms.frequency.per_year) < yield < F64.infinity()
}

// The formula needs 1 + yield / periods_per_year to be positive.
pub fn can_price(yield: F64, periods_per_year: F64) -> Bool {
  -periods_per_year < yield < F64.infinity()
}

pub fn check_yield(yield: F64, terms: Terms) {
  if not can_price(yield, F64(terms.frequency.per_year)) { fail Problem.invalid_yield }
}

// A payment's discount factor, 1 / (1 + yield / periods_per_year) ^ (periods_per_year * years), is
// e to the power of this rate times -years.
fn Holding.continuous_rate<T: Elementary>(self, yield: T) -> T {
  (yield / @periods_per_year).log1p() * @periods_per_year
}

pub fn Holding.clean_price(self, yield: F64) -> F64 {
  rate = @continuous_rate(yield)
  var dirty_price = 0.0
  for flow in @flows { dirty_price += (rate * -flow.years).exp() * flow.amount }
  dirty_price - @accrued.interest
}

// The clean price falls toward this as the yield grows without end, and only rounding reaches it.
// It's what is paid at once, less the accrued interest.
pub fn Holding.limit_price(self) -> F64 {
  @flows.sum(flow => if flow.years == 0.0 { flow.amount } else { 0.0 }) - @accrued.interest
}

// Returns the modified duration and the convexity. Running the price formula on a dual of duals
// gives its first and second derivatives, with rounding as the only error.
pub fn Holding.duration_and_convexity(self, yield: F64) -> (F64, F64) {
  [variable] = Dual.variables(Dual.variables([yield]))
  rate = @continuous_rate(variable)

  // The price's unit cancels out, so it's measured in units of its largest term. Otherwise the
  // derivatives could overflow or underflow, though their ratios to the price don't.
  log_terms = @flows.map(flow => rate * -flow.years + flow.amount.ln())
  var log_unit = -F64.infinity()
  for log_term in log_terms { log_unit = max(log_unit, log_term.real()) }
  price = log_terms.sum(log_term => (log_term - log_unit).exp())

  slope = price.d[0].v
  curvature = price.d[0].d[0]
  (-slope / price.real(), curvature / price.real())
}
