// Which fault a request names when it has several, and which faults a request ignores.

import bondyield { Terms, accrued, coupon_schedule, is_weekday, price_to_worst, yield_to_worst }
import time { Date }
import /src/samples { call_from, on, par_callable }

// `quote` is the price for a yield to worst, or the yield for a price to worst.
data Request { terms: Terms, settlement: Date, quote: F64, tolerance: F64 }

// The request has eight faults, and the first `mended` of them are put right.
fn faulty_request(mended: Int, bad_quote: F64, good_quote: F64) -> Request {
  good = par_callable()
  Request {
    terms: Terms {
      ..good,
      redemption: if mended < 1 { 0.0 } else { good.redemption },
      coupon_rate: if mended < 2 { -0.01 } else { good.coupon_rate },
      maturity: if mended < 3 { good.issue } else { good.maturity },
      notice_days: if mended < 5 { -1 } else { good.notice_days },
      calls: if mended < 6 { [call_from("2034-06-01", 0.0)] } else { good.calls },
    },
    settlement: on(if mended < 4 { "2044-06-01" } else { "2027-01-08" }),
    quote: if mended < 7 { bad_quote } else { good_quote },
    tolerance: if mended < 8 { -1.0 } else { 1e-9 },
  }
}

fn refusals_in_order(of_the_quote: Text) -> List<Text> {
  [
    "redemption has to be a finite number above zero",
    "coupon_rate has to be a finite number, and not negative",
    "maturity has to be after the issue date",
    "settlement on 2044-06-01 has to be on or after the issue date, and before maturity",
    "notice_days can't be negative",
    "the price of the call on 2034-06-01 has to be a finite number above zero",
    of_the_quote,
    "the tolerance has to be a finite number, and not negative",
  ]
}

test "the yield to worst names eight faults in order, as each is mended" {
  answers = List.filled_by(9, mended => {
    Request { terms, settlement, quote, tolerance } = faulty_request(mended, 0.0 / 0.0, 108.0)
    found = yield_to_worst(terms, settlement, quote, is_weekday, tolerance) catch problem {
      return "{problem}"
    }

    found.yield.to_fixed(6)
  })

  expect answers[..8] == refusals_in_order("the price has to be a finite number")
  expect answers[8] == "0.037507"
}

test "the price to worst names eight faults in order, as each is mended" {
  answers = List.filled_by(9, mended => {
    Request { terms, settlement, quote, tolerance } = faulty_request(mended, -2.0, 0.06)
    priced = price_to_worst(terms, settlement, quote, is_weekday, tolerance) catch problem {
      return "{problem}"
    }

    priced.clean_price.to_fixed(6)
  })

  expect answers[..8]
    == refusals_in_order("the yield has to be a finite number above -100% for each coupon period")
  expect answers[8] == "89.282698"
}

test "a bond with a redemption of zero has a schedule, and accrues interest" {
  terms = Terms { ..par_callable(), redemption: 0.0 }
  expect coupon_schedule(terms, is_weekday).size == 40

  owed = accrued(terms, on("2027-01-08"), is_weekday)
  expect owed.days == 37 and owed.days_in_period == 180 and owed.interest.to_fixed(6) == "0.513889"
}
