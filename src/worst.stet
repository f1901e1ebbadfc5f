// Values a bond to each of its endings, and picks the one that's worst for the buyer.

import time { Date }
import ./accrual { Accrual }
import ./ending { Ending }
import ./pricing { Holding }
import ./problem { Problem }
import ./schedule { Period }
import ./solver { check_tolerance, reprices, solve_yield }
import ./terms { Terms }

// A purchase of a bond that could end in several ways.
pub data Trade {
  terms: Terms,
  periods: List<Period>,
  settlement: Date,
  accrued: Accrual,
  endings: List<Ending>,
} where endings.size > 0

pub data Solution { yield: F64, modified_duration: F64, convexity: F64 }

// The reason that an ending has no yield is `:no_yield` or `:any_yield_fits`, as in `analyze`.
pub type Outcome = solved(Solution) | unsolved(Problem)

pub data EndingYield { ending: Ending, outcome: Outcome }

pub data YieldToWorst {
  accrued: Accrual,
  // In date order.
  endings: List<EndingYield>,
  // The lowest of their yields.
  yield: F64,
  // The latest ending that this yield reprices within the tolerance.
  worst: Ending,
  // Both of these are for that ending, at this yield.
  modified_duration: F64,
  convexity: F64,
}

// The price is infinite if it's too large for a float.
pub data EndingPrice { ending: Ending, clean_price: F64 }

pub data PriceToWorst {
  // In date order.
  endings: List<EndingPrice>,
  // The lowest of their prices.
  clean_price: F64,
  // The latest ending whose price is within the tolerance of that.
  worst: Ending,
}

// These aren't kept, since together they'd take memory in the square of the bond's length.
fn Trade.held_to(self, ending: Ending) -> Holding {
  Holding(@terms, @periods, @settlement, @accrued, ending)
}

pub fn Trade.yield_to_worst(self, price: F64, tolerance: F64) -> YieldToWorst {
  endings = @endings.map(ending => EndingYield {
    ending,
    outcome: solve(@held_to(ending), price, tolerance),
  })

  lowest = endings.filter_map(each => each.outcome.yield()).min()

  // An ending with no yield can only be passed over if it's no worse than the lowest yield.
  for each in endings {
    :unsolved(reason) = each.outcome else continue
    is_no_worse =
      lowest is some(yield) and price - @held_to(each.ending).clean_price(yield) <= tolerance
    if not is_no_worse { fail Problem.unsolved_ending(each.ending.date, reason) }
  }

  yield = lowest else panic("an ending has a yield")
  worst = @endings.last_where(ending => reprices(@held_to(ending), yield, price, tolerance))
    else panic("a yield reprices its own ending")
  (modified_duration, convexity) = @held_to(worst).duration_and_convexity(yield)
  YieldToWorst { accrued: @accrued, endings, yield, worst, modified_duration, convexity }
}

// A price or a tolerance that isn't valid is no fault of one ending, so it fails the request.
fn solve(holding: Holding, price: F64, tolerance: F64) -> Outcome {
  yield = solve_yield(holding, price, tolerance) catch problem {
    if problem is :no_yield(_) | :any_yield_fits { return :unsolved(problem) }
    fail problem
  }

  (modified_duration, convexity) = holding.duration_and_convexity(yield)
  :solved(Solution { yield, modified_duration, convexity })
}

pub fn Outcome.yield(self) -> F64? {
  if self is :solved(solution) { solution.yield } else { none }
}

pub fn Trade.price_to_worst(self, yield: F64, tolerance: F64) -> PriceToWorst {
  if not @held_to(@endings[0]).can_price(yield) { fail Problem.invalid_yield }
  check_tolerance(tolerance)

  endings =
    @endings.map(ending => EndingPrice { ending, clean_price: @held_to(ending).clean_price(yield) })
  lowest = endings.map(each => each.clean_price).min() else panic("maturity is always an ending")
  if not lowest.is_finite() { fail Problem.overflow }

  worst = endings.last_where(each => each.clean_price - lowest <= tolerance)
    else panic("the lowest price is one of them")
  PriceToWorst { clean_price: lowest, worst: worst.ending, endings }
}
