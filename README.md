# bondyield
A Stet package that solves a fixed-rate bond's yield to maturity from its clean price. It also gives
the accrued interest, and the modified duration and convexity from exact derivatives of the price.
For a callable bond, it gives the yield and the price to each call, and to worst.

Add it to your program with `stet add PATH/TO/THIS/FOLDER finance/bondyield`, and then:

```stet
import time { Date }
import finance/bondyield { Terms }

fn main() {
  terms = Terms {
    issue: Date { year: 2026, month: 11, day: 15 },
    maturity: Date { year: 2036, month: 11, day: 15 },
    coupon_rate: 0.045,
    frequency: :semiannual,
    day_count: :actual_actual,
  }

  holidays = Set.of([Date { year: 2027, month: 11, day: 15 }])
  settlement = Date { year: 2027, month: 1, day: 8 }
  analysis = bondyield.analyze(terms, settlement, 98.5, date => {
    bondyield.is_weekday(date) and not holidays.has(date)
  })

  Console.print(analysis.yield_to_maturity.to_fixed(6))  // 0.046888
  Console.print(analysis.accrued.interest.to_fixed(6))  // 0.671271
  Console.print(analysis.modified_duration.to_fixed(4))  // 7.8162
  Console.print(analysis.convexity.to_fixed(4))  // 73.5653
}
```

Prices and other amounts are per 100 of face value. Rates are fractions, so 5% is 0.05.
demo/main.stet is a longer example, with a long first period and a refused price.

| Request | What it returns |
|-|-|
| `analyze(terms, settlement, clean_price, calendar, tolerance = 1e-9)` | The yield, the accrual, the modified duration and the convexity |
| `price_at_yield(terms, settlement, yield, calendar)` | The clean price |
| `accrued(terms, settlement, calendar)` | The current period, its days, and the days and interest accrued |
| `coupon_schedule(terms, calendar)` | Each period's start, end, payment date and coupon |
| `yield_to_worst(terms, settlement, clean_price, calendar, tolerance = 1e-9)` | The accrual, and the yield, modified duration and convexity to each ending and to worst |
| `price_to_worst(terms, settlement, yield, calendar, tolerance = 1e-9)` | The clean price to each ending, and the lowest |

The calendar is a function that says whether a date is a business day. It decides weekends as well
as holidays, and `is_weekday` is one that has no holidays. It may read a set of holidays, a port or
the clock, and your program can be released whichever requests it makes.

A request that can't be answered fails with a `Problem`, which prints as a sentence. If no yield
gives the price, that's `:no_yield(reach)`, where `reach.lowest` and `reach.highest` are the range
of clean prices that it could reach, and `reach.nearest` is the closest that it came.

**Screen out missing quotes.** Once interest has accrued, a clean price of zero or less can have a
yield. With `is_weekday` as its calendar, the bond above yields 1,169% at a price of 0.

## Terms
| Field | Meaning |
|-|-|
| `issue`, `maturity` | The day that interest starts, and the day that the bond is due |
| `coupon_rate` | The yearly rate, which may be zero |
| `frequency` | `:annual`, `:semiannual` or `:quarterly` |
| `day_count` | `:thirty_360` (US), `:actual_360`, `:actual_365` or `:actual_actual` (ICMA) |
| `first_coupon` | Give it for a long first period. Without it, the first period is regular or short |
| `last_coupon` | The last coupon date before maturity. Give it for a short or a long last period |
| `coupon_day` | The day of the month that coupons fall on, where 31 is the end of each month. If you give it, it decides. Otherwise it's inferred, as below |
| `redemption` | What's repaid at maturity. The default is 100 |
| `roll` | `:following` (the default), `:modified_following`, `:preceding`, `:modified_preceding` or `:unadjusted` |
| `calls` | Each has a `date`, a `price` and `is_continuous`. There are none by default |
| `notice_days` | The calendar days of notice that a call needs. The default is 30 |
| `accrues_through_settlement` | Whether accrued interest includes the settlement day. The default is false |

## Accruing through the settlement day
Accrued interest stops at the start of the settlement day, unless the terms say
`accrues_through_settlement: true`. Then that day has accrued too, whether or not it's a business
day. So one day has accrued on the issue date or a coupon date, and the whole coupon on the eve of a
coupon date or of maturity.

Here is the bond of the first example, with `is_weekday` as its calendar, settled on 2027-01-08:

| `accrues_through_settlement` | `false` | `true` |
|-|-|-|
| Days accrued, of 181 | 54 | 55 |
| Accrued interest | 0.671271 | 0.683702 |
| Yield at a clean price of 98.5 | 0.046889 | 0.046872 |
| Modified duration | 7.8161 | 7.8163 |
| Convexity | 73.5649 | 73.5678 |
| Clean price at a yield of 0.05 | 96.123120 | 96.110690 |

Every request that reports accrued interest, or goes between a clean price and a yield, uses this
accrual, including the two to worst. Nothing else moves: not the current period, the settlement
dates that are accepted, the time to each payment, the endings, or anything that the bond pays.

**This lowers short yields a lot,** since the settlement day is both paid for and still to run. At
par a week before maturity, and with `roll: :unadjusted`, this bond yields 0.044516 without it and
0.038094 with it. **It can also change the worst ending.** For a bond at par that's callable now,
that can move from maturity to the end of the notice period, and the duration from years to a month.

Under 30/360, a day at a month's end earns what the count gives it, which can be from none to three
days. NOTES.md has the details.

## Callable bonds
```stet
import time { Date }
import finance/bondyield { Call, Terms, is_weekday }

fn main() {
  terms = Terms {
    issue: Date { year: 2024, month: 6, day: 1 },
    maturity: Date { year: 2044, month: 6, day: 1 },
    coupon_rate: 0.05,
    frequency: :semiannual,
    day_count: :thirty_360,
    calls: [Call { date: Date { year: 2034, month: 6, day: 1 }, price: 100.0, is_continuous: true }],
  }

  settlement = Date { year: 2027, month: 1, day: 8 }
  found = bondyield.yield_to_worst(terms, settlement, 108.0, is_weekday)
  Console.print("{found.yield.to_fixed(6)} to {found.worst.date}")  // 0.037507 to 2034-06-01
  Console.print(found.modified_duration.to_fixed(4))  // 6.1799

  for each in found.endings {
    match each.outcome {
      :solved(solution) => Console.print("{each.ending.date} {solution.yield.to_fixed(6)}")
      :unsolved(reason) => Console.print("{each.ending.date} {reason}")
    }
  }

  priced = bondyield.price_to_worst(terms, settlement, 0.06, is_weekday)
  Console.print("{priced.clean_price.to_fixed(6)} to {priced.worst.date}")  // 89.282698 to 2044-06-01
}
```

Only those two requests look at `calls` and `notice_days`. They refuse a negative notice period.
Call dates have to be strictly increasing, after the issue date and before maturity, and call prices
finite and above zero, or the refusal names the date of the first call at fault.

An **ending** is a date on which the bond could be repaid. It has that `date`, its `price`, the
`interest` of any unfinished period, and the rolled `payment_date` of both. Coupons are paid as
usual up to and including that date.

- Maturity is always an ending.
- A call can only take effect after settlement, and at least `notice_days` after it.
- A call that isn't continuous gives an ending on its date.
- A continuous call is open from its date until the day before the next call's date, or before
  maturity if it's the last. It gives an ending on the first day that it can take effect, and on
  each later coupon date while it's open.
- It also gives one on its last open day, if it can take effect then and the price that follows is
  higher. That's the next call's price, whatever its kind, or the redemption if there's none.
- **A continuous call's other days aren't tried,** so a call on one of those could yield less than
  the yield to worst.

The yield to worst is the lowest of the endings' yields. Its ending is the latest that this yield
reprices within the tolerance, and the duration and convexity are that ending's at this yield. The
price to worst is the lowest price, and its ending is the latest that's within the tolerance of it.

**Near par, a call that's paid after a weekend can become the worst,** since the wait earns nothing.
If the bond above were callable now, at 99.99 it would yield 0.049930 to worst on 2027-06-09, with a
duration of 2.31. A day later its notice would end on a Saturday, for 0.048420 and 0.09.

An ending may have no yield, as when a distressed bond can be called tomorrow. It's then
`:unsolved`, with the reason that `analyze` would give. If it's worth less at the worst yield than
your price minus the tolerance, or no ending has a yield, the request fails with
`:unsolved_ending(date, reason)` for the earliest such ending.

The time grows with the endings times the coupons. A yield to worst takes about 5 ms for 120 of
each, 4 seconds for 4,000 and a minute for 14,000.

## The coupon day
The given coupon dates are `first_coupon`, if there is one, and `last_coupon`, or maturity if there's
none. When they're all month ends, they can fit more than one day of the month. Without `coupon_day`:

- Of the days that fit those dates, the bond pays on the latest for which the issue date is a regular
  coupon date too. So the issue date has to be in a month of the coupon cycle, and on that day, or at
  the end of a month that's too short for it.
- If there's no such day, the bond pays at month ends.

So a semiannual bond from August 28 to February 28 of a common year pays on the 28th, and one from
August 31 pays at month ends. Where the given dates fit only one day, that's the day, and the issue
date never puts them off the cycle.

This is a guess where the dates don't settle it, so **give `coupon_day`** for:
- **A month-end bond that's issued just before a coupon date.** One from December 30 to June 30 that
  pays on December 31 needs `coupon_day: 31`, or it's taken to pay on the 30th.
- **A bond that pays on an earlier day which none of its dates shows.** One from October 15 to June
  30 that pays on December 30 needs `coupon_day: 30`, or it's taken to pay at month ends.
- **A bond whose `last_coupon` is a month end,** which can hide the day that maturity shows. One from
  2026-10-15 to 2029-12-30 pays on the 30th. If you add its last coupon date, 2029-06-30, it needs
  `coupon_day: 30`, or it's taken to pay at month ends. Accrued interest can then be a whole coupon
  too high.

## The price formula
With f coupons a year, and each payment t years from settlement by the bond's day count:

    P = clean price + accrued interest = sum of payment / (1 + yield / f) ^ (f * t)
    modified duration = -P' / P        convexity = P'' / P

Interest accrues between the unrolled coupon dates, and t runs to the rolled payment date. Quoted
("street") yields ignore weekends and holidays, so use `roll: :unadjusted` to compare with them.
NOTES.md has the finer conventions.

Under 30/360, counts don't add up across a month's end, so time is measured between **places**:
- A date's place is the days of all the periods before the one that it falls in, plus the days from
  that period's start, counted as accrued days are without the settlement day. From maturity on, the
  count starts at maturity.
- The time to a payment is the place of its rolled date, less the place of settlement. It's zero if
  the payment is rolled back to settlement or before.
- A bond with a coupon uses its own periods.
- A zero-coupon bond uses the regular periods of its coupon cycle, carried on before issue and past
  maturity. Its schedule and accrued days still use its own periods.

So March 31 to July 15 is 104 days in a period from January 15.

## What's proved
The proofs cover a bond's dates, its accrued days, the order of its payments in time, and how a yield
or an ending is chosen. They hold for any terms, and any calendar that gives the same answer each
time that it's asked.

**They don't show that any amount is right.** Coupons, interest, times in years, prices, duration
and convexity come from formulas that are only tested. Below, a "price" is whatever the price
formula gives. The last list has everything that's only tested.

**The schedule**
- It runs from the issue date to the maturity date with no gaps. Its period dates and its payment
  dates are both strictly increasing.
- Its periods end on the bond's coupon dates, and none is missing. If you leave out `first_coupon`
  or `coupon_day`, the dates follow the rules above.
- If some coupon day that the terms allow makes the issue date a regular coupon date, the first
  period is never short.
- Leaving out `coupon_day` gives the same coupon dates as giving the day that the rule picks.
- Each payment is on the business day that the roll calls for, or on its due date if the roll is
  `:unadjusted`.
- Terms are refused if their dates contradict each other, the rate is negative or isn't finite, a
  coupon has no business day to roll to, or two coupons wouldn't be paid in order. All others get a
  schedule, as long as the rate is at most 1e50. A refusal names a fault that the terms really have.

**Accrued days**
- If a bond has a schedule, each settlement date from issue to the day before maturity is in exactly
  one period, and that's the period that's reported. Any other date is refused.
- Accrued days are never negative, and never more than the days in the period.
- Under actual/360, actual/365 and actual/actual, both numbers count every day that passes. The
  settlement day is counted if, and only if, the terms say so.
- Under 30/360, a regular period has 30 days for each month. On a period's first day, no days have
  accrued. If you accrue through the settlement day, one has, and on its last day all of them have.
  A period of a single day follows the rule for the last day.
- Accruing through the settlement day never gives fewer days.
- `analyze` and `yield_to_worst` report the same period, days and interest as `accrued`.

**The time to a payment**
- Under 30/360, actual/360 and actual/365, it's never negative, and a payment on a later day is never
  less time away.
- Under 30/360, the places of a bond that has a coupon are as far apart as "The price formula" says.
- Two zero-coupon bonds with the same day count and coupon cycle have exactly the same time between
  any settlement and any payment, whatever their odd periods.

**The yield**
- `price_at_yield` returns the formula's price. It refuses a yield that isn't valid, and a price
  that isn't finite.
- `analyze` narrows the yield to two neighboring floats whose prices are on either side of yours,
  and takes the one that's nearer in price. If your price is out of reach, it uses the two at that
  end of the range. Duration and convexity are worked out at the yield that it takes.
- `:no_yield` means that this yield misses your tolerance, or that your price is at or below the
  limit that prices fall toward as the yield grows. The range that it reports runs from the price at
  the highest yield to the price at the lowest.
- If a bond has a schedule and its rate is at most 1e50, `analyze` fails in only two other cases.
  Either the settlement date, the redemption, the price or the tolerance isn't valid, or the range
  is a single price, which yours matches (`:any_yield_fits`).

**To worst**
- Every ending under "Callable bonds" is listed once, in date order and with its call price or
  redemption, and no other is. Each is paid on the day that the roll calls for.
- The coupon schedule and the accrued interest are those that `coupon_schedule` and `accrued` give.
- Each ending gets its yield, or its reason for having none, by the same rules as in `analyze`.
- The yield to worst is the lowest of those yields, and the price to worst is the lowest price. Each
  names the latest ending that's within the tolerance. Duration and convexity are worked out for
  that ending, at the yield to worst.
- Both requests refuse calls or a notice period that aren't valid. A refusal names a fault that's
  really there, and of several faulty calls, it names the first.
- `:unsolved_ending` is given exactly when "Callable bonds" says, and names the earliest such
  ending.
- With no calls, the one ending has exactly the payments that `analyze` values, and a price to worst
  is exactly `price_at_yield`'s.

**Every request ends, and none panics,** as long as that's true of your calendar and memory holds
out.

**Checked on every request:** a yield is returned only if `price_at_yield` takes it back to within
the tolerance of your price, and an ending's yield only if the price to that ending does. It's
proved that no answer skips this check.

**Checked by the compiler:** the calendar is a `readonly` function, so a program whose lookups would
change it doesn't build. test/readonly_calendar.sh tries such programs on each of the six requests.

**Only tested**
- The amounts of coupons and accrued interest, and what a called bond pays in all.
- The size of each time in years, a zero-coupon bond's places, and every 30/360 count that isn't
  given above.
- That under actual/actual, a later payment is never less time away.
- The price formula, including that it discounts each payment for its own time, the accrued interest
  that it takes off, and the limit that it falls toward.
- That duration and convexity are the formula's derivatives, and are finite.
- That a price is never NaN, and falls as the yield rises. Two promises rest on this, so they're
  only tested too: no other yield would fit a refused price that's above the limit, and the price to
  worst at the yield to worst is your price.
- That leaving out `coupon_day` gives the same answer to all six requests as giving the day that the
  rule picks.
- That accruing through the settlement day changes no coupon, no date and nothing that the bond
  pays.
- That with no calls, the yield, duration and convexity to worst are exactly `analyze`'s, and that
  the other four requests ignore calls.
- The defaults, and `is_weekday`.
- That a program which adds the package can be released. test/release_callers.sh releases programs
  that make each request, and tries each kind of calendar.

The tests use published examples, closed forms, a plain model on generated bonds, calls and extreme
yields, a bond of 40,000 coupons, and one of 4,000 endings.
