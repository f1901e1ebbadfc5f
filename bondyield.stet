// Solves a fixed-rate bond's yield to maturity, or to worst if it can be called, and reports its
// accrued interest, modified duration and convexity.
//
// Prices and other amounts are per 100 of face value. Rates are fractions, so 5% is 0.05.
//
// Each request takes the caller's calendar as `is_business_day`, which decides weekends as well as
// holidays. It's `readonly`, so the compiler rejects one that would change anything.

pub module

import time { Date }
import ./src/accrual { accrual_in, counts_days, is_only_period, keeps_earlier_days }
import ./src/calls { has_valid_calls }
import ./src/cycle
import ./src/day_count
import ./src/ending { endings_of }
import ./src/ending_rules { lists_endings, prevents_endings }
import ./src/pricing { check_yield, is_valid_yield }
import ./src/problem
import ./src/roll { is_rolled }
import ./src/schedule {
  ends_on_coupon_dates, has_valid_dates_and_rate, is_schedule, periods_of, prevents_schedule,
}
import ./src/solver { is_nearest_yield, prevents_yield, solve_yield }
import ./src/terms as bond_terms
import ./src/trade { Trade }
import ./src/worst { CallableTrade }

pub type Terms = bond_terms.Terms
pub type Call = bond_terms.Call
pub type Frequency = cycle.Frequency
pub type DayCount = day_count.DayCount
pub type Roll = roll.Roll
pub type Period = schedule.Period
pub type Accrual = accrual.Accrual
pub type Problem = problem.Problem
pub type Reach = problem.Reach
pub type Ending = ending.Ending
pub type Outcome = worst.Outcome
pub type Solution = worst.Solution
pub type EndingYield = worst.EndingYield
pub type YieldToWorst = worst.YieldToWorst
pub type EndingPrice = worst.EndingPrice
pub type PriceToWorst = worst.PriceToWorst

const default_tolerance = 1e-9

pub data Analysis {
  // A yearly rate as a fraction, compounded at the coupon frequency.
  yield_to_maturity: F64,
  accrued: Accrual,
  // -P' / P, in years, where P is the price with accrued interest as a function of the yield.
  modified_duration: F64,
  // P'' / P, in years squared. It isn't halved, or divided by 100.
  convexity: F64,
}

// Solves for the yield at which the bond is worth `clean_price`, give or take `tolerance`. If there
// is none, it fails with `:no_yield`, which holds the range of prices that it could reach.
pub fn analyze(
  terms: Terms,
  settlement: Date,
  clean_price: F64,
  is_business_day: readonly fn(Date) -> Bool,
  tolerance: F64 = default_tolerance,
) -> Analysis fails Problem {
  claim if succeeds {
    (
      price_at_yield(terms, settlement, result.yield_to_maturity, is_business_day) - clean_price
    ).abs() <= tolerance
  }

  claim if succeeds {
    identical(result.accrued, accrued(terms, settlement, is_business_day))
  }

  claim if succeeds {
    settle(terms, settlement, is_business_day) returns trade
      and is_nearest_yield(result.yield_to_maturity, trade.held_to_maturity(), clean_price)
      and identical(
        (result.modified_duration, result.convexity),
        trade.held_to_maturity().duration_and_convexity(result.yield_to_maturity),
      )
  }

  claim if fails problem {
    prevents_trade(problem, terms, settlement, is_business_day)
      or (settle(terms, settlement, is_business_day) returns trade
        and prevents_yield(problem, trade.held_to_maturity(), clean_price, tolerance))
  }

  holding = settle(terms, settlement, is_business_day).held_to_maturity()
  yield = solve_yield(holding, clean_price, tolerance)
  (modified_duration, convexity) = holding.duration_and_convexity(yield)
  Analysis { yield_to_maturity: yield, accrued: holding.accrued, modified_duration, convexity }
}

// A calendar that's open from Monday to Friday, and has no holidays.
pub fn is_weekday(date: Date) -> Bool { date.weekday() <= 5 }

// Returns all of the bond's coupon periods, in order.
pub fn coupon_schedule(terms: Terms, is_business_day: readonly fn(Date) -> Bool) -> List<Period>
    fails Problem {
  claim if succeeds { is_schedule(result, terms) }
  claim if succeeds and terms.roll is not :unadjusted {
    every period in result { is_business_day(period.payment_date) }
  }

  claim if succeeds { has_valid_dates_and_rate(terms) }
  claim if succeeds { ends_on_coupon_dates(result, terms) }
  claim if succeeds {
    every period in result {
      is_rolled(period.payment_date, period.end, terms.roll, is_business_day)
    }
  }

  // So terms that have none of these faults are accepted.
  claim if fails problem { prevents_schedule(problem, terms, is_business_day) }

  periods_of(terms, is_business_day)
}

// Returns the interest that a buyer owes the seller at settlement. On a coupon date it's zero, or
// one day's if the terms accrue through the settlement day, and that day's coupon is the seller's.
pub fn accrued(
  terms: Terms,
  settlement: Date,
  is_business_day: readonly fn(Date) -> Bool,
) -> Accrual fails Problem {
  claim if coupon_schedule(terms, is_business_day) returns periods {
    succeeds == (terms.issue <= settlement < terms.maturity)
      and if succeeds { is_only_period(result.period, periods, settlement) }
  }

  claim if succeeds { 0 <= result.days <= result.days_in_period }
  claim if succeeds { counts_days(result, terms, settlement) }
  claim if succeeds { keeps_earlier_days(result, terms, settlement) }
  claim if fails problem {
    prevents_trade(problem, terms, settlement, is_business_day)
      and problem is not :invalid_redemption
  }

  accrual_in(coupon_schedule(terms, is_business_day), terms, settlement)
}

// Returns the clean price at a yield. The yield is a fraction, compounded at the coupon frequency.
pub fn price_at_yield(
  terms: Terms,
  settlement: Date,
  yield: F64,
  is_business_day: readonly fn(Date) -> Bool,
) -> F64 fails Problem {
  claim if succeeds {
    is_valid_yield(yield, terms)
      and settle(terms, settlement, is_business_day) returns trade
      and result.is_finite()
      and identical(result, trade.held_to_maturity().clean_price(yield))
  }

  claim if fails problem {
    prevents_trade(problem, terms, settlement, is_business_day)
      or (problem is :invalid_yield and not is_valid_yield(yield, terms))
      or (problem is :overflow
        and settle(terms, settlement, is_business_day) returns trade
        and not trade.held_to_maturity().clean_price(yield).is_finite())
  }

  trade = settle(terms, settlement, is_business_day)
  check_yield(yield, terms)

  price = trade.held_to_maturity().clean_price(yield)
  if not price.is_finite() { fail :overflow }
  price
}

// Solves for the yield to each date that the bond could be repaid on, and picks the lowest. If an
// ending that has no yield would be worse still, it fails with `:unsolved_ending`.
pub fn yield_to_worst(
  terms: Terms,
  settlement: Date,
  clean_price: F64,
  is_business_day: readonly fn(Date) -> Bool,
  tolerance: F64 = default_tolerance,
) -> YieldToWorst fails Problem {
  claim if succeeds {
    any callable: CallableTrade {
      is_callable_trade(callable, terms, settlement, is_business_day)
        and callable.is_yield_to_worst(result, clean_price, tolerance)
    }
  }

  claim if fails problem {
    prevents_trade(problem, terms, settlement, is_business_day)
      or prevents_endings(problem, terms, settlement, is_business_day)
      or any callable: CallableTrade {
        is_callable_trade(callable, terms, settlement, is_business_day)
          and callable.prevents_yield_to_worst(problem, clean_price, tolerance)
      }
  }

  settle_with_calls(terms, settlement, is_business_day).yield_to_worst(clean_price, tolerance)
}

// Returns the clean price at a yield to each date that the bond could be repaid on, and the lowest.
pub fn price_to_worst(
  terms: Terms,
  settlement: Date,
  yield: F64,
  is_business_day: readonly fn(Date) -> Bool,
  tolerance: F64 = default_tolerance,
) -> PriceToWorst fails Problem {
  claim if succeeds {
    any callable: CallableTrade {
      is_callable_trade(callable, terms, settlement, is_business_day)
        and callable.is_price_to_worst(result, yield, tolerance)
    }
  }

  claim if fails problem {
    prevents_trade(problem, terms, settlement, is_business_day)
      or prevents_endings(problem, terms, settlement, is_business_day)
      or any callable: CallableTrade {
        is_callable_trade(callable, terms, settlement, is_business_day)
          and callable.prevents_price_to_worst(problem, yield, tolerance)
      }
  }

  claim if succeeds
      and terms.calls.is_empty()
      and price_at_yield(terms, settlement, yield, is_business_day) returns price {
    identical(result.clean_price, price)
  }

  settle_with_calls(terms, settlement, is_business_day).price_to_worst(yield, tolerance)
}

// Every request for a price or a yield starts here, so they all refuse the same faults first.
fn settle(terms: Terms, settlement: Date, is_business_day: readonly fn(Date) -> Bool) -> Trade
    fails Problem {
  claim if succeeds {
    0.0 < terms.redemption < F64.infinity() and terms.issue <= settlement < terms.maturity
  }

  claim if succeeds { is_trade(result, terms, settlement, is_business_day) }
  claim if fails problem { prevents_trade(problem, terms, settlement, is_business_day) }

  if not (0.0 < terms.redemption < F64.infinity()) { fail :invalid_redemption }

  periods = coupon_schedule(terms, is_business_day)
  Trade { terms, settlement, accrued: accrual_in(periods, terms, settlement), periods }
}

fn settle_with_calls(
  terms: Terms,
  settlement: Date,
  is_business_day: readonly fn(Date) -> Bool,
) -> CallableTrade fails Problem {
  claim if succeeds {
    is_callable_trade(result, terms, settlement, is_business_day)
  }

  claim if fails problem {
    prevents_trade(problem, terms, settlement, is_business_day)
      or prevents_endings(problem, terms, settlement, is_business_day)
  }

  // With no calls, the one ending has the very payments that are valued to maturity.
  claim if succeeds and terms.calls.is_empty() {
    result.endings.size == 1
      and identical(
        result.trade.held_to(result.endings[0]),
        settle(terms, settlement, is_business_day).held_to_maturity(),
      )
  }

  trade = settle(terms, settlement, is_business_day)
  CallableTrade { endings: endings_of(terms, trade.periods, settlement, is_business_day), trade }
}

// A trade has the schedule that `coupon_schedule` gives, and the accrual that `accrued` gives.
spec fn is_trade(
  trade: Trade,
  terms: Terms,
  settlement: Date,
  is_business_day: readonly fn(Date) -> Bool,
) -> Bool {
  identical(trade.terms, terms)
    and trade.settlement == settlement
    and coupon_schedule(terms, is_business_day) returns periods
    and identical(trade.periods, periods)
    and accrued(terms, settlement, is_business_day) returns owed
    and identical(trade.accrued, owed)
}

// The calls decide a trade's endings, and change neither its schedule nor its accrued interest.
spec fn is_callable_trade(
  callable: CallableTrade,
  terms: Terms,
  settlement: Date,
  is_business_day: readonly fn(Date) -> Bool,
) -> Bool {
  opaque

  is_trade(callable.trade, terms, settlement, is_business_day)
    and has_valid_calls(terms)
    and lists_endings(callable.endings, terms, settlement)
    and every ending in callable.endings {
      is_rolled(ending.payment_date, ending.date, terms.roll, is_business_day)
    }
}

// Whether `problem` is a true reason that there's no such trade.
spec fn prevents_trade(
  problem: Problem,
  terms: Terms,
  settlement: Date,
  is_business_day: readonly fn(Date) -> Bool,
) -> Bool {
  match problem {
    :invalid_redemption => terms.redemption <= 0.0 or not terms.redemption.is_finite()
    :not_outstanding(date) => date == settlement and (date < terms.issue or date >= terms.maturity)
    else => prevents_schedule(problem, terms, is_business_day)
  }
}
