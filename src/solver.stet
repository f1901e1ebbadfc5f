// Finds the yield that gives a price.
//
// Price falls as yield rises, so this bisects. It halves the count of floats between the two ends
// and not their distance, which narrows every yield that a float can hold to two neighbors in 64
// steps. So there's no first guess to go wrong, and no cap on a distressed bond's yield.

import ./pricing { Holding, can_price }
import ./problem { Problem, Reach }

pub spec fn is_valid_tolerance(tolerance: F64) -> Bool {
  tolerance.is_finite() and tolerance >= 0.0
}

spec fn lowest_valid_yield(holding: Holding) -> F64 { (-holding.periods_per_year).nextafter(0.0) }

spec fn are_neighbors(low: F64, high: F64) -> Bool {
  low < high and every between: F64 { not (low < between < high) }
}

// Whether the bond's price passes `price` between these two yields, which have no float between
// them. For a price that's outside the whole range, they're the two yields at its nearer end.
spec fn is_crossing(holding: Holding, price: F64, low: F64, high: F64) -> Bool {
  can_price(low, holding.periods_per_year)
    and can_price(high, holding.periods_per_year)
    and are_neighbors(low, high)
    and (holding.clean_price(low) >= price or low == lowest_valid_yield(holding))
    and (not (holding.clean_price(high) >= price) or high == F64.max_value())
}

// Whether `yield` is on one side of such a crossing, and its price is the nearer of the two.
pub spec fn is_nearest_yield(yield: F64, holding: Holding, price: F64) -> Bool {
  any low: F64 {
    any high: F64 {
      is_crossing(holding, price, low, high)
        and identical(
          yield,
          if holding.clean_price(low) - price <= price - holding.clean_price(high) {
            low
          } else {
            high
          },
        )
    }
  }
}

// Whether `problem` is a true reason to give no yield for this price.
pub spec fn prevents_yield(problem: Problem, holding: Holding, price: F64, tolerance: F64) -> Bool {
  if not price.is_finite() { return problem is :invalid_price }
  if not is_valid_tolerance(tolerance) { return problem is :invalid_tolerance }

  lowest = holding.clean_price(F64.max_value())
  highest = holding.clean_price(lowest_valid_yield(holding))
  match problem {
    :any_yield_fits => lowest == highest and (price - lowest).abs() <= tolerance
    :no_yield(reach) => identical(reach.lowest, lowest)
      and identical(reach.highest, highest)
      and if price <= holding.limit_price() {
        identical(reach.nearest, lowest)
      } else {
        not (reach.nearest.is_finite() and (reach.nearest - price).abs() <= tolerance)
          and any yield: F64 {
            is_nearest_yield(yield, holding, price)
              and identical(reach.nearest, holding.clean_price(yield))
          }
      }
    else => false
  }
}

pub fn solve_yield(holding: Holding, price: F64, tolerance: F64) -> F64 {
  claim if succeeds { reprices(holding, result, price, tolerance) }
  claim if succeeds { price.is_finite() and is_valid_tolerance(tolerance) }
  claim if succeeds { is_nearest_yield(result, holding, price) }
  claim if fails problem { prevents_yield(problem, holding, price, tolerance) }
  claim terminates

  if not price.is_finite() { fail Problem.invalid_price }
  check_tolerance(tolerance)

  var low = rank(-holding.periods_per_year) + 1, high = rank(F64.max_value())
  spec first = low
  spec last = high
  prove identical(from_rank(low), lowest_valid_yield(holding))
  highest = holding.clean_price(from_rank(low))
  lowest = holding.clean_price(from_rank(high))
  if lowest == highest and (price - lowest).abs() <= tolerance { fail Problem.any_yield_fits }

  // No real yield gives such a price, however near a huge one comes. So a zero-coupon bond that
  // costs nothing has no yield, whatever the tolerance.
  if price <= holding.limit_price() {
    fail Problem.no_yield(Reach { lowest, highest, nearest: lowest })
  }

  while low + 1 < high {
    decreases i128(high) - low
    invariant first <= low < high <= last

    // The price stays between those of the two ends, unless it's outside the whole range.
    invariant low == first or holding.clean_price(from_rank(low)) >= price

    // The prover can find this half by itself, but a reader needs both.
    invariant high == last or not (holding.clean_price(from_rank(high)) >= price)

    middle = Int((i128(low) + high) / 2)
    if holding.clean_price(from_rank(middle)) >= price { low = middle } else { high = middle }
  }

  prove is_crossing(holding, price, from_rank(low), from_rank(high))
  above = holding.clean_price(from_rank(low))
  below = holding.clean_price(from_rank(high))
  (best, nearest) = if above - price <= price - below { (low, above) } else { (high, below) }
  prove is_nearest_yield(from_rank(best), holding, price)
  if not reprices(holding, from_rank(best), price, tolerance) {
    fail Problem.no_yield(Reach { lowest, highest, nearest })
  }

  from_rank(best)
}

pub fn check_tolerance(tolerance: F64) {
  if not (0.0 <= tolerance < F64.infinity()) { fail Problem.invalid_tolerance }
}

pub fn reprices(holding: Holding, yield: F64, price: F64, tolerance: F64) -> Bool {
  repriced = holding.clean_price(yield)
  can_price(yield, holding.periods_per_year)
    and repriced.is_finite()
    and (repriced - price).abs() <= tolerance
}

// Numbers the floats in order, so that neighbors differ by 1.
fn rank(x: F64) -> Int {
  magnitude = Int(x.abs().bits())
  if x < 0.0 { -magnitude } else { magnitude }
}

fn from_rank(position: Int) -> F64 {
  magnitude = F64.from_bits(u64(position.abs()))
  if position < 0 { -magnitude } else { magnitude }
}
