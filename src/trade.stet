// A purchase of a bond, from which every price and yield is worked out.

import time { Date }
import ./accrual { Accrual }
import ./ending { Ending, at_maturity }
import ./pricing { Holding }
import ./schedule { Period }
import ./terms { Terms }

// What's known once a trade settles, however the bond then ends.
pub data Trade { terms: read Terms, periods: List<Period>, settlement: Date, accrued: Accrual }
  where periods.size > 0

// Holdings aren't kept, since one for each ending would take memory in the square of the bond's
// length.
pub fn Trade.held_to(self, ending: Ending) -> Holding {
  Holding(@terms, @periods, @settlement, @accrued, ending)
}

pub fn Trade.held_to_maturity(self) -> Holding { @held_to(at_maturity(@terms, @periods)) }
