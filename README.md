# bondyield
This Stet package finds a fixed-rate bond's yield from its clean price. It also gives the accrued
interest, the modified duration and the convexity, and for a callable bond, the yield to worst.

## Getting a yield
Add the package to your program with `stet add PATH/TO/THIS/FOLDER finance/bondyield`. Then give
`analyze` the bond's terms, the settlement date, the clean price and your calendar.

```stet
import time { Date }
import finance/bondyield { Terms }

fn main() {
  terms = Terms {
    issue: Date { year: 2026, month: 11, day: 15 },
    maturity: Date { year: 2036, month: 11, day: 15 },
    coupon_rate: 0.045,
    frequency: :semiannual,
    day_count: :actual_actual,
  }

  holidays = Set.of([Date { year: 2027, month: 11, day: 15 }])
  settlement = Date { year: 2027, month: 1, day: 8 }
  analysis = bondyield.analyze(terms, settlement, 98.5, date => {
    bondyield.is_weekday(date) and not holidays.has(date)
  })

  Console.print(analysis.yield_to_maturity.to_fixed(6))  // 0.046888
  Console.print(analysis.accrued.interest.to_fixed(6))  // 0.671271
  Console.print(analysis.modified_duration.to_fixed(4))  // 7.8162
  Console.print(analysis.convexity.to_fixed(4))  // 73.5653
}
```

Prices, tolerances and other amounts are per 100 of face value. Rates are fractions, so 5% is 0.05.
The calendar says whether a date is a business day, so it decides weekends as well as holidays. It
may read a set, a port or the clock, and `is_weekday` is one that has no holidays. There's a longer
example in demo/main.stet.

A request that can't be answered fails with a `Problem`, which prints as a sentence. If no yield
gives your price, it's `:no_yield(reach)`, which holds the `lowest`, `highest` and `nearest` prices
that a yield could give.

**Screen out missing quotes.** Once interest has accrued, a clean price of zero or less can have a
yield. With no holiday, the bond above yields 1,169% at a price of 0.

## Requests and terms
| Request | What it returns |
|-|-|
| `analyze(terms, settlement, clean_price, calendar, tolerance = 1e-9)` | The yield, accrual, duration and convexity |
| `price_at_yield(terms, settlement, yield, calendar)` | The clean price |
| `accrued(terms, settlement, calendar)` | The current period, and the days and interest accrued |
| `coupon_schedule(terms, calendar)` | Each period's dates and coupon |
| `yield_to_worst(terms, settlement, clean_price, calendar, tolerance = 1e-9)` | The accrual, and the yield, duration and convexity to each ending and to worst |
| `price_to_worst(terms, settlement, yield, calendar, tolerance = 1e-9)` | The clean price to each ending, and the lowest |

| Field of `Terms` | Meaning |
|-|-|
| `issue`, `maturity` | The day that interest starts, and the day that the bond is due |
| `coupon_rate` | The yearly rate, which may be zero but not negative |
| `frequency` | `:annual`, `:semiannual` or `:quarterly` |
| `day_count` | `:thirty_360` (US), `:actual_360`, `:actual_365` or `:actual_actual` (ICMA) |
| `first_coupon` | The first coupon date, if the first period is long. Without it, that period is regular or short |
| `last_coupon` | The last coupon date before maturity, if the last period is short or long |
| `coupon_day` | The day of the month that coupons fall on, or 31 for month ends. **Give it if you know it,** since it's otherwise guessed |
| `redemption` | What's repaid at maturity, 100 by default |
| `roll` | `:following` (the default), `:modified_following`, `:preceding`, `:modified_preceding` or `:unadjusted` |
| `calls` | The issuer's calls, each with a `date`, a `price` and `is_continuous`. There are none by default |
| `notice_days` | The calendar days of notice that a call needs, 30 by default |
| `accrues_through_settlement` | Whether the settlement day accrues interest, false by default |

## The price formula
With f coupons a year, and each payment t years from settlement by the bond's day count:

    P = clean price + accrued interest = sum of payment / (1 + yield / f) ^ (f * t)
    modified duration = -P' / P        convexity = P'' / P

The derivatives are exact. Interest accrues between the unrolled coupon dates, and t runs to each
rolled payment date, including the last. Quoted ("street") yields ignore weekends and holidays, so
use `roll: :unadjusted` to compare with them.

## Callable bonds
An **ending** is a date on which the bond could be repaid, by a call or at maturity. The yield to
worst is the lowest of the endings' yields, and the price to worst is the lowest of their prices.
Only those two requests look at `calls` and `notice_days`.

```stet
import time { Date }
import finance/bondyield { Call, Terms, is_weekday }

fn main() {
  terms = Terms {
    issue: Date { year: 2024, month: 6, day: 1 },
    maturity: Date { year: 2044, month: 6, day: 1 },
    coupon_rate: 0.05,
    frequency: :semiannual,
    day_count: :thirty_360,
    calls: [Call { date: Date { year: 2034, month: 6, day: 1 }, price: 100.0, is_continuous: true }],
  }

  settlement = Date { year: 2027, month: 1, day: 8 }
  found = bondyield.yield_to_worst(terms, settlement, 108.0, is_weekday)
  Console.print("{found.yield.to_fixed(6)} to {found.worst.date}")  // 0.037507 to 2034-06-01
  Console.print(found.modified_duration.to_fixed(4))  // 6.1799

  for each in found.endings {
    match each.outcome {
      :solved(solution) => Console.print("{each.ending.date} {solution.yield.to_fixed(6)}")
      :unsolved(reason) => Console.print("{each.ending.date} {reason}")
    }
  }

  priced = bondyield.price_to_worst(terms, settlement, 0.06, is_weekday)
  Console.print("{priced.clean_price.to_fixed(6)} to {priced.worst.date}")  // 89.282698 to 2044-06-01
}
```

**A continuous call isn't tried on every day,** so a call on another day could yield less than the
yield to worst. "Which dates are endings", below, lists the days that are tried.

**Near par, a call that's paid after a weekend can become the worst,** since the wait earns nothing.
If the bond above were callable now, at 99.99 it would yield 0.049930 to worst on 2027-06-09, with a
duration of 2.31. A day later its notice would end on a Saturday, for 0.048420 and 0.09.

**The running time grows with the endings times the coupons.** A yield to worst takes about 5 ms for
120 of each, 4 seconds for 4,000 and a minute for 14,000.

## What's proved, and what's only tested
**The proofs don't show that any amount is right.** They cover dates, days, and how a yield or an
ending is chosen, and "price" here means whatever the formula gives. They hold for any terms, and
any calendar that always gives the same answer for a date.

The following are proved:
- **The schedule** runs from issue to maturity with no gaps, and ends a period on each coupon date
  and no other. Payments are strictly in order, each on the day that the roll calls for. Terms are
  refused if their dates contradict each other, or if the coupons can't be rolled that way.
- **The coupon day** follows the rule below, and giving that day changes no coupon date. The first
  period is never short if an allowed day makes the issue date regular.
- **Settlement** from issue to the eve of maturity is in exactly one period, which is the one that's
  reported. Any other date is refused.
- **Accrued days** are between zero and the period's days, and including the settlement day never
  gives fewer. The three actual conventions count every day. Under 30/360, a regular period has 30
  days a month. All the requests use the same schedule and accrual.
- **A later payment** is never less time away, except that actual/actual is only tested. Under
  30/360, a coupon bond has the places given below. Zero-coupon bonds with the same day count and
  coupon cycle have the same times.
- **The yield,** to maturity or to any ending, is the nearer in price of two neighboring floats
  whose prices surround yours, or of the two at the nearer end of the range. Duration and convexity
  are worked out at that yield.
- **The endings** are exactly those given below, in date order, each with its price and rolled date.
  The worst is chosen, or refused, as described there. With no calls, the price to worst is
  `price_at_yield`'s.
- **A refusal** names a fault that's really there, though a coupon rate above 1e50 may be refused as
  too large. `:no_yield` reports the prices at the highest and lowest yields. It means that the
  nearest yield misses your tolerance, or that your price is at or below the limit that prices fall
  toward.
- **Every request ends, and none panics,** if that's true of your calendar and memory holds out.

A yield is returned only if it reprices the bond within your tolerance. That is checked on every
request, and it's proved that no answer skips the check. The compiler rejects a calendar that its
lookups would change.

The following are only tested:
- The amounts of coupons and interest, and what a called bond pays in all.
- The size of each time in years, a zero-coupon bond's places, and most other 30/360 counts.
- The price formula, including its limit and that it discounts each payment for its own time.
- That duration and convexity are the formula's derivatives, and are finite.
- That a price is never NaN, and falls as the yield rises. So it's only tested that no other yield
  fits a refused price, and that the price to worst at the yield to worst is your price.
- That giving the inferred `coupon_day` changes no answer, and that accruing through settlement
  changes no payment.
- That with no calls, the yield, duration and convexity to worst are `analyze`'s, and that the other
  four requests ignore calls.
- The defaults, `is_weekday`, which of several faults is named, and that a program which adds the
  package can be released.

The tests use published examples, closed forms, a plain model on generated bonds, and bonds of
40,000 coupons and 4,000 endings.

## Finer points
You can skip these until you need one. NOTES.md has the remaining conventions.

### The coupon day
The given coupon dates are `first_coupon`, if there is one, and `last_coupon` or else maturity. They
usually show the coupon day, but if they're all month ends, several days may fit them. Without
`coupon_day`, the bond pays on the latest of those days that makes the issue date a regular coupon
date too, or at month ends if none does. So a semiannual bond from August 28 to February 28 of a
common year pays on the 28th.

Where the dates don't settle the day, this is a guess, and a wrong one can put accrued interest out
by a whole coupon. **Give `coupon_day`** in these cases:
- **A month-end bond is issued just before a coupon date.** One from December 30 to June 30 is taken
  to pay on the 30th.
- **A bond pays on an earlier day that none of its dates shows.** One from October 15 to June 30 is
  taken to pay at month ends.
- **`last_coupon` is a month end,** which hides the day that maturity shows. A bond from 2026-10-15
  to 2029-12-30 pays on the 30th, but with a `last_coupon` of 2029-06-30 it's taken to pay at month
  ends.

### Which dates are endings
Call dates have to be strictly increasing, after issue and before maturity, and call prices finite
and above zero. A refusal names the first call at fault.

- Maturity is always an ending.
- A call can only take effect after settlement, and at least `notice_days` after it.
- A call that isn't continuous gives an ending on its date.
- A continuous call is open from its date until the day before the next call, or before maturity. Of
  the days that it can take effect, it gives an ending on the first and on each coupon date. It
  gives one on the last too if the next call's price, or else the redemption, is higher.

Coupons are paid as usual through an ending's `date`. Its `price` and the `interest` of any
unfinished period are paid on its rolled `payment_date`. The worst ending is the latest that the
yield to worst reprices within the tolerance, and the duration and convexity are that ending's at
this yield. For the price to worst, it's the latest within the tolerance of the lowest price.

An ending that has no yield is listed as `:unsolved`, with the reason that `analyze` would give. If
it's worth less at the yield to worst than your price minus the tolerance, or no ending has a yield,
the request fails with `:unsolved_ending(date, reason)` for the earliest such ending.

### Accruing through the settlement day
Interest normally stops at the start of the settlement day, so none has accrued on a coupon date.
With `accrues_through_settlement: true`, one day has, and the whole coupon has on a period's last
day. Every request uses this accrual, and no date, time or payment moves. Under 30/360, a day at a
month's end can earn from none to three days, as NOTES.md explains.

**This lowers short yields a lot,** since the settlement day is both paid for and still to run. At
par and unadjusted, a week before maturity, the first example's yield falls from 0.044516 to
0.038094. **It can also change the worst ending.** For a bond at par that's callable now, that can
move from maturity to the end of the notice period, and the duration from years to a month.

### Time under 30/360
These counts don't add up across a month's end, so time is measured between **places**. A date's
place is the days of all earlier periods, plus the days from its own period's start, or from
maturity once that has passed. Those are counted as accrued days are, without the settlement day.
The time to a payment is its rolled date's place less settlement's, or zero if it's rolled back to
settlement or before. So March 31 to July 15 is 104 days in a period from January 15.

A bond with a coupon uses its own periods. A zero-coupon bond uses the regular periods of its coupon
cycle, carried on before issue and past maturity, though its schedule and accrued days use its own.
