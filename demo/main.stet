// A program that uses the package. It values a bond with a long first period, to maturity and to
// worst, and then shows what happens to a price that has no yield.
//
// `stet prove` takes each program in the project by itself. If one made no request to worst, it
// would list the invariants in `endings_of` as "Not proved", though proved.stet proves them.

import bondyield { Call, Terms }
import time { Date }

const holidays = Set.of([Date { year: 2027, month: 11, day: 15 }])

fn is_business_day(date: Date) -> Bool { bondyield.is_weekday(date) and not holidays.has(date) }

fn main() {
  terms = Terms {
    issue: Date { year: 2026, month: 10, day: 1 },
    first_coupon: Date { year: 2027, month: 5, day: 15 },
    maturity: Date { year: 2028, month: 11, day: 15 },
    coupon_rate: 0.045,
    frequency: :semiannual,
    day_count: :actual_actual,
    calls: [
      Call { date: Date { year: 2028, month: 5, day: 15 }, price: 100.0, is_continuous: true },
    ],
  }

  for period in bondyield.coupon_schedule(terms, is_business_day) {
    Console.print(
      "{period.start} to {period.end} pays {period.coupon.to_fixed(4)} on {period.payment_date}"
    )
  }

  settlement = Date { year: 2027, month: 1, day: 8 }
  analysis = bondyield.analyze(terms, settlement, 99.25, is_business_day)
  Console.print("yield to maturity  {(analysis.yield_to_maturity * 100.0).to_fixed(4)}%")
  Console.print("accrued interest   {analysis.accrued.interest.to_fixed(4)}")
  Console.print("modified duration  {analysis.modified_duration.to_fixed(4)}")
  Console.print("convexity          {analysis.convexity.to_fixed(4)}")

  found = bondyield.yield_to_worst(terms, settlement, 101.0, is_business_day)
  Console.print(
    "at 101, the yield to worst is {(found.yield * 100.0).to_fixed(4)}%, to {found.worst.date}"
  )

  _ = bondyield.analyze(terms, settlement, -99.25, is_business_day) catch problem {
    Console.print("at -99.25, {problem}")
  }
}
