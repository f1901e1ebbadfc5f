# Notes

## Open questions about the spec
None.

## Rules that must always hold
1. My bond's schedule only moves forward, has no gaps, and ends on its maturity date.
2. My settlement date is in exactly one coupon period.
3. I never accrue a negative number of days, or more days than the current period has.
4. Every yield that I'm given reprices my bond to within my tolerance, whether it's to maturity, to
   one ending or to worst. If no yield does, the request or that ending tells me which prices it
   could reach.
5. Duration and convexity are the exact derivatives of the formula that priced my bond.
6. No payment is rolled to a day that my calendar says is closed.
7. Looking up dates never changes my calendar.
8. Leaving out `coupon_day` gives exactly the answers of the day that README.md's rule picks. That's
   the latest day that makes my issue date and my given coupon dates all regular, if there is one.
9. Every ending that my bond's calls and notice period allow is listed once, including the last day
   on which I can be called before the price rises. My yield to worst is never above the yield to
   any of them.
10. With no calls, the yield, price, duration and convexity to worst are exactly those to maturity.
11. Every request uses the same schedule, day count and accrued interest, whatever my bond's calls.
    Of those and of what my bond pays, accruing through the settlement day changes only the accrual.
12. A later payment is never less time away than an earlier one.
13. A zero-coupon bond's time to a payment depends on its coupon cycle, never on its odd periods.
14. A program that adds the package can be released, whichever requests it makes and whatever its
    calendar reads. So nothing here may have a `proved require`, which that program would have to
    prove. State the condition in the claims instead, as `claim if … { … }`.

## Other rules
### Dates and coupons
- `first_coupon` has to be on the cycle that's counted back from `last_coupon`, or from maturity if
  there's none. A date that's off the cycle is refused, and isn't taken to mean an odd last period.
- Every request refuses a bond with two coupons that roll to the same day. A call's payment may land
  on the same day as a coupon, and the two are then discounted for the same time.
- A coupon is the rate times its period's length in years. So under actual/360 and actual/365,
  regular coupons differ in size, and the yield is on a year of 360 or 365 days too.
- Under 30/360, regular coupon dates are whole 30-day months apart. Otherwise, a count that starts
  on February's last day starts from the 30th only if the bond pays on the 30th or at month ends.
- Under actual/actual, an odd period is measured against the regular periods that it overlaps.
- A zero-coupon bond is one whose rate is exactly 0. Its coupon cycle is found as any bond's is, so
  without `coupon_day`, its issue date can still pick the day, and so move the time to a payment.

### Settlement
- Settlement needn't be on a business day. A coupon that's due on the settlement date is the
  seller's, even if it's paid later, and there is no ex-dividend period.
- A coupon that's rolled back to settlement or before is the buyer's, who pays accrued interest for
  it, and it isn't discounted. Nor is a call's payment that's rolled back that far.
- Under 30/360, when interest accrues through the settlement day, the answer is the one for the next
  day without it. In a period from January 15, January 30 and 31 both have 16 days, and February 28
  of a common year has 46.
- The exception is a period's first day, which is one day even where 30/360 would count none
  (January 30 to 31) or three (February 28 to March 1). If that's also the period's last day, the
  whole coupon has accrued instead. So a period from January 30 to 31, which has no days, accrues
  none. One day would break rule 3.

### Prices and yields
- The yield compounds in the last period too. Spreadsheets and US street quotes use simple interest
  there, so their yields differ for a bond with one payment left.
- The redemption has to be above zero for a price or a yield, but `coupon_schedule` and `accrued`
  don't look at it.
- A tolerance can't be negative. It may be zero, which asks for the exact price.
- A yield may be any float above -100% for each coupon period. So the top of the reported range of
  prices is huge or infinite for most bonds, and its bottom is about minus the accrued interest.
- A price inside that range still has no yield if it falls between the prices of two neighboring
  floats, and the tolerance covers neither.
- A price that no real yield gives fails with `:no_yield` at any tolerance. That's one at or below
  the limit that the clean price falls toward as the yield grows: any payment that isn't discounted,
  less the accrued interest. For a zero-coupon bond, it's 0.
- If the day count leaves no time before the last payment, as on July 30 for a 30/360 bond that's
  due on July 31, every yield gives the same price. That price fails with `:any_yield_fits`, and
  others with `:no_yield`.

### Calls
- The two requests to worst refuse a negative notice period even if there are no calls, and a faulty
  call even if it's in the past. Of two calls that are out of order, the one listed later is at
  fault.
- The price to worst lists a price that's too large for a float as infinite, and only fails with
  `:overflow` if they all are. Otherwise rule 4 would break for a dear bond that can be called
  within days, whose yield to worst is near -100% for each coupon period.
- An ending that has no yield of its own can still be the worst, if the worst yield reprices it.
