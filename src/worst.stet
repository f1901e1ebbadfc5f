// Values a bond to each of its endings, and picks the one that's worst for the buyer.

import ./accrual { Accrual }
import ./ending { Ending }
import ./pricing { Holding, check_yield, is_valid_yield }
import ./problem { Problem }
import ./solver { check_tolerance, is_valid_tolerance, prevents_yield, reprices, solve_yield }
import ./trade { Trade }

// A trade, and each way that its bond could end.
pub data CallableTrade { trade: Trade, endings: List<Ending> } where endings.size > 0

pub data Solution { yield: F64, modified_duration: F64, convexity: F64 }

// The reason that an ending has no yield is `:no_yield` or `:any_yield_fits`, as in `analyze`.
pub type Outcome = solved(Solution) | unsolved(Problem)

pub data EndingYield { ending: Ending, outcome: Outcome }

pub data YieldToWorst {
  accrued: Accrual,
  // In date order.
  endings: List<EndingYield>,
  // The lowest of their yields.
  yield: F64,
  // The latest ending that this yield reprices within the tolerance.
  worst: Ending,
  // Both of these are for that ending, at this yield.
  modified_duration: F64,
  convexity: F64,
}

// The price is infinite if it's too large for a float.
pub data EndingPrice { ending: Ending, clean_price: F64 }

pub data PriceToWorst {
  // In date order.
  endings: List<EndingPrice>,
  // The lowest of their prices.
  clean_price: F64,
  // The latest ending whose price is within the tolerance of that.
  worst: Ending,
}

// The next few functions are the rules for what's worst, as claims state them.

// Whether `outcome` is what `analyze` would say of a bond that could only end this way.
spec fn is_outcome(outcome: Outcome, holding: Holding, price: F64, tolerance: F64) -> Bool {
  opaque

  match outcome {
    :solved(solution) => solve_yield(holding, price, tolerance) returns yield
      and identical(solution.yield, yield)
      and (holding.clean_price(yield) - price).abs() <= tolerance
      and identical(
        (solution.modified_duration, solution.convexity),
        holding.duration_and_convexity(yield),
      )
    :unsolved(reason) =>
      reason is :no_yield(_) | :any_yield_fits and prevents_yield(reason, holding, price, tolerance)
  }
}

spec fn CallableTrade.has_outcomes(
  self,
  endings: [EndingYield],
  price: F64,
  tolerance: F64,
) -> Bool {
  endings.size == @endings.size and every i, each in endings {
    identical(each.ending, @endings[i])
      and is_outcome(each.outcome, @trade.held_to(@endings[i]), price, tolerance)
  }
}

// Whether `lowest` is the lowest of the yields, or none if no ending has one.
spec fn is_lowest_yield(lowest: F64?, endings: [EndingYield]) -> Bool {
  (every each in endings {
    if each.outcome is :solved(solution) { lowest is some(yield) and yield <= solution.yield }
  })
    and if lowest is some(yield) {
      any each in endings {
        each.outcome is :solved(solution) and identical(solution.yield, yield)
      }
    }
}

// Whether the ending has a yield, or is worth enough at the lowest yield to be passed over.
spec fn CallableTrade.is_harmless(
  self,
  each: EndingYield,
  lowest: F64?,
  price: F64,
  tolerance: F64,
) -> Bool {
  each.outcome is :solved(_)
    or (lowest is some(yield)
      and price - @trade.held_to(each.ending).clean_price(yield) <= tolerance)
}

pub spec fn CallableTrade.is_yield_to_worst(
  self,
  found: YieldToWorst,
  price: F64,
  tolerance: F64,
) -> Bool {
  opaque

  identical(found.accrued, @trade.accrued)
    and @has_outcomes(found.endings, price, tolerance)
    and is_lowest_yield(found.yield, found.endings)
    and (every each in found.endings { @is_harmless(each, found.yield, price, tolerance) })
    and (any i, ending in @endings {
      identical(found.worst, ending)
        and reprices(@trade.held_to(ending), found.yield, price, tolerance)
        and every later in i + 1..@endings.size {
          not reprices(@trade.held_to(@endings[later]), found.yield, price, tolerance)
        }
    })
    and identical(
      (found.modified_duration, found.convexity),
      @trade.held_to(found.worst).duration_and_convexity(found.yield),
    )
}

// Whether `problem` is a true reason to give no yield to worst.
pub spec fn CallableTrade.prevents_yield_to_worst(
  self,
  problem: Problem,
  price: F64,
  tolerance: F64,
) -> Bool {
  opaque

  match problem {
    :unsolved_ending(date, reason) => @solve_each(price, tolerance) returns endings
      and @has_outcomes(endings, price, tolerance)
      and is_lowest_yield(lowest_yield(endings), endings)
      and any i, each in endings {
        each.ending.date == date
          and each.outcome is :unsolved(its_reason)
          and identical(reason, its_reason)
          and not @is_harmless(each, lowest_yield(endings), price, tolerance)
          and every earlier in 0..i {
            @is_harmless(endings[earlier], lowest_yield(endings), price, tolerance)
          }
      }
    else => is_bad_input(problem, price, tolerance)
  }
}

pub spec fn CallableTrade.is_price_to_worst(
  self,
  priced: PriceToWorst,
  yield: F64,
  tolerance: F64,
) -> Bool {
  priced.endings.size == @endings.size
    and priced.clean_price.is_finite()
    and (every i, each in priced.endings {
      identical(each.ending, @endings[i])
        and identical(each.clean_price, @trade.held_to(@endings[i]).clean_price(yield))
        and priced.clean_price <= each.clean_price
    })
    and (any each in priced.endings { identical(each.clean_price, priced.clean_price) })
    and any i, each in priced.endings {
      identical(priced.worst, each.ending)
        and each.clean_price - priced.clean_price <= tolerance
        and every later in i + 1..priced.endings.size {
          not (priced.endings[later].clean_price - priced.clean_price <= tolerance)
        }
    }
}

// Whether `problem` is a true reason to give no price to worst.
pub spec fn CallableTrade.prevents_price_to_worst(
  self,
  problem: Problem,
  yield: F64,
  tolerance: F64,
) -> Bool {
  match problem {
    :invalid_yield => not is_valid_yield(yield, @trade.terms)
    :invalid_tolerance => not is_valid_tolerance(tolerance)
    // No ending has a price below infinity, or the formula has given one that's NaN or minus
    // infinity.
    :overflow => (every ending in @endings {
      @trade.held_to(ending).clean_price(yield) == F64.infinity()
    })
      or any ending in @endings {
        not (@trade.held_to(ending).clean_price(yield) > -F64.infinity())
      }
    else => false
  }
}

pub fn CallableTrade.yield_to_worst(self, price: F64, tolerance: F64) -> YieldToWorst {
  claim if succeeds { @is_yield_to_worst(result, price, tolerance) }
  claim if fails problem { @prevents_yield_to_worst(problem, price, tolerance) }

  endings = @solve_each(price, tolerance)
  lowest = lowest_yield(endings)

  // An ending with no yield can only be passed over if it's no worse than the lowest yield.
  for i, each in endings {
    invariant every earlier in 0..i { @is_harmless(endings[earlier], lowest, price, tolerance) }

    :unsolved(reason) = each.outcome else continue
    is_no_worse =
      lowest is some(yield) and price - @trade.held_to(each.ending).clean_price(yield) <= tolerance
    if not is_no_worse { fail Problem.unsolved_ending(each.ending.date, reason) }
  }

  yield = lowest else panic("an ending has a yield")
  worst = @endings.last_where(ending => reprices(@trade.held_to(ending), yield, price, tolerance))
    else panic("a yield reprices its own ending")
  (modified_duration, convexity) = @trade.held_to(worst).duration_and_convexity(yield)
  YieldToWorst { accrued: @trade.accrued, endings, yield, worst, modified_duration, convexity }
}

fn CallableTrade.solve_each(self, price: F64, tolerance: F64) -> List<EndingYield> {
  claim if succeeds { @has_outcomes(result, price, tolerance) }
  claim if fails problem { is_bad_input(problem, price, tolerance) }

  @endings.map(ending => EndingYield {
    ending,
    outcome: solve(@trade.held_to(ending), price, tolerance),
  })
}

spec fn is_bad_input(problem: Problem, price: F64, tolerance: F64) -> Bool {
  (problem is :invalid_price and not price.is_finite())
    or (problem is :invalid_tolerance and not is_valid_tolerance(tolerance))
}

fn lowest_yield(endings: [EndingYield]) -> F64? {
  claim if every each in endings {
    if each.outcome is :solved(solution) { not solution.yield.is_nan() }
  } {
    is_lowest_yield(result, endings)
  }

  endings.filter_map(each => each.outcome.yield()).min()
}

// A price or a tolerance that isn't valid is no fault of one ending, so it fails the request.
fn solve(holding: Holding, price: F64, tolerance: F64) -> Outcome {
  claim if succeeds { is_outcome(result, holding, price, tolerance) }
  claim if fails problem { is_bad_input(problem, price, tolerance) }

  yield = solve_yield(holding, price, tolerance) catch problem {
    if problem is :no_yield(_) | :any_yield_fits { return :unsolved(problem) }
    fail problem
  }

  (modified_duration, convexity) = holding.duration_and_convexity(yield)
  :solved(Solution { yield, modified_duration, convexity })
}

pub fn Outcome.yield(self) -> F64? {
  if self is :solved(solution) { solution.yield } else { none }
}

pub fn CallableTrade.price_to_worst(self, yield: F64, tolerance: F64) -> PriceToWorst {
  claim if succeeds { @is_price_to_worst(result, yield, tolerance) }
  claim if fails problem { @prevents_price_to_worst(problem, yield, tolerance) }

  check_yield(yield, @trade.terms)
  check_tolerance(tolerance)

  endings = @endings.map(ending => EndingPrice {
    ending,
    clean_price: @trade.held_to(ending).clean_price(yield),
  })

  lowest = endings.map(each => each.clean_price).min() else panic("maturity is always an ending")
  if not lowest.is_finite() { fail Problem.overflow }

  prove lowest - lowest <= tolerance
  prove any each in endings { identical(each.clean_price, lowest) }
  worst = endings.last_where(each => each.clean_price - lowest <= tolerance)
    else panic("the lowest price is one of them")
  PriceToWorst { clean_price: lowest, worst: worst.ending, endings }
}
