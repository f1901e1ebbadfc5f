// Finds the yield that gives a price.
//
// Price falls as yield rises, so this bisects. It halves the count of floats between the two ends
// and not their distance, which narrows every yield that a float can hold to two neighbors in 64
// steps. So there's no first guess to go wrong, and no cap on a distressed bond's yield.

import ./pricing { Holding }
import ./problem { Problem, Reach }

pub fn solve_yield(holding: Holding, price: F64, tolerance: F64) -> F64 {
  claim if succeeds { reprices(holding, result, price, tolerance) }
  claim terminates

  if not price.is_finite() { fail Problem.invalid_price }
  if not (0.0 <= tolerance < F64.infinity()) { fail Problem.invalid_tolerance }

  var low = rank(-holding.periods_per_year) + 1, high = rank(F64.max_value())
  highest = holding.clean_price(from_rank(low))
  lowest = holding.clean_price(from_rank(high))
  if lowest == highest and (price - lowest).abs() <= tolerance { fail Problem.any_yield_fits }

  // The lowest price is left out because it's usually a limit, which only underflow reaches. A
  // zero-coupon bond that costs nothing has no yield.
  if price <= lowest {
    fail Problem.no_yield(Reach { lowest, highest, nearest: lowest })
  }

  while low + 1 < high {
    decreases i128(high) - low

    middle = Int((i128(low) + high) / 2)
    if holding.clean_price(from_rank(middle)) >= price { low = middle } else { high = middle }
  }

  above = holding.clean_price(from_rank(low))
  below = holding.clean_price(from_rank(high))
  (best, nearest) = if above - price <= price - below { (low, above) } else { (high, below) }
  if not reprices(holding, from_rank(best), price, tolerance) {
    fail Problem.no_yield(Reach { lowest, highest, nearest })
  }

  from_rank(best)
}

fn reprices(holding: Holding, yield: F64, price: F64, tolerance: F64) -> Bool {
  repriced = holding.clean_price(yield)
  holding.can_price(yield) and repriced.is_finite() and (repriced - price).abs() <= tolerance
}

// Numbers the floats in order, so that neighbors differ by 1.
fn rank(x: F64) -> Int {
  magnitude = Int(x.abs().bits())
  if x < 0.0 { -magnitude } else { magnitude }
}

fn from_rank(position: Int) -> F64 {
  magnitude = F64.from_bits(u64(position.abs()))
  if position < 0 { -magnitude } else { magnitude }
}
