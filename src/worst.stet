// Values a bond to each of its endings, and picks the one that's worst for the buyer.

import time { Date }
import ./accrual { Accrual }
import ./ending { Ending }
import ./pricing { Holding }
import ./problem { Problem }
import ./schedule { Period }
import ./solver { check_tolerance }
import ./terms { Terms }

// A purchase of a bond that could end in several ways.
pub data Trade {
  terms: Terms,
  periods: List<Period>,
  settlement: Date,
  accrued: Accrual,
  endings: List<Ending>,
} where endings.size > 0

// The price is infinite if it's too large for a float.
pub data EndingPrice { ending: Ending, clean_price: F64 }

pub data PriceToWorst {
  // In date order.
  endings: List<EndingPrice>,
  // The lowest of their prices.
  clean_price: F64,
  // The latest ending whose price is within the tolerance of that.
  worst: Ending,
}

// These aren't kept, since together they'd take memory in the square of the bond's length.
fn Trade.held_to(self, ending: Ending) -> Holding {
  Holding(@terms, @periods, @settlement, @accrued, ending)
}

pub fn Trade.price_to_worst(self, yield: F64, tolerance: F64) -> PriceToWorst {
  if not @held_to(@endings[0]).can_price(yield) { fail Problem.invalid_yield }
  check_tolerance(tolerance)

  endings =
    @endings.map(ending => EndingPrice { ending, clean_price: @held_to(ending).clean_price(yield) })
  lowest = endings.map(each => each.clean_price).min() else panic("maturity is always an ending")
  if not lowest.is_finite() { fail Problem.overflow }

  worst = endings.last_where(each => each.clean_price - lowest <= tolerance)
    else panic("the lowest price is one of them")
  PriceToWorst { clean_price: lowest, worst: worst.ending, endings }
}
