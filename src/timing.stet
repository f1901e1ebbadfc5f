// The time from settlement to a payment. What's proved about it is in promises.stet.

import time { Date }
import ./day_count { regular_place }
import ./terms { Terms }

// `first_end` is the day that the bond's first period ends, and `paid` is the rolled date. A coupon
// can be rolled back to settlement or before, and the buyer has paid for it in accrued interest, so
// it's owed to them at once.
pub fn years_to_payment(terms: Terms, first_end: Date, settlement: Date, paid: Date) -> F64 {
  if paid <= settlement { return 0.0 }
  if terms.day_count is not :thirty_360 { return terms.years(settlement, paid) }

  F64(place(terms, first_end, paid) - place(terms, first_end, settlement)) / 360.0
}

// 30/360 counts don't add up across a month's end, so each date is given one place on a line: the
// days of the periods before its own, plus those from its period's start. Only the first and the
// last period can be odd, so the rest needn't be added up. Where the line starts doesn't matter.
internal fn place(terms: Terms, first_end: Date, date: Date) -> Int {
  cycle = terms.cycle()
  last = terms.last_regular_date()
  if terms.coupon_rate == 0.0 or first_end <= date <= last { return regular_place(cycle, date) }

  if date < first_end {
    issued = regular_place(cycle, first_end) - terms.days(terms.issue, first_end)
    issued + terms.days(terms.issue, date)
  } else if date < terms.maturity {
    regular_place(cycle, last) + terms.days(last, date)
  } else {
    regular_place(cycle, last) + terms.days(last, terms.maturity) + terms.days(terms.maturity, date)
  }
}
