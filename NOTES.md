# Notes

## Open questions about the spec
None.

## Rules that must always hold
1. My bond's schedule only moves forward, has no gaps, and ends on its maturity date.
2. My settlement date is in exactly one coupon period.
3. I never accrue a negative number of days, or more days than the current period has.
4. The yield that I'm given reprices my bond to within my tolerance. If no yield does, the request
   fails and tells me which prices it could reach. An ending that has no yield tells me the same.
5. Duration and convexity are the exact derivatives of the formula that priced my bond.
6. No payment is rolled to a day that my calendar says is closed.
7. Looking up dates never changes my calendar.
8. If I give no `coupon_day`, and some day of the month makes my issue date and my given coupon dates
   all regular, my bond pays on the latest such day.
9. Leaving out `coupon_day` gives exactly the answers that I'd get by giving the day that README.md's
   rule picks.
10. Every ending that my bond's calls and notice period allow is listed once, and the yield to worst
    is never above the yield to any of them.
11. Each ending's yield reprices my bond to that ending, and the price to worst at my yield to worst
    is my price, both within my tolerance.
12. With no calls, the yield, price, duration and convexity to worst are exactly those to maturity.
13. A call never changes the coupon dates, the day count, or the accrued interest that I pay.
14. Accruing through the settlement day changes no coupon, no date, and nothing that my bond pays.
15. Every request uses the same accrued interest, whether or not it runs through the settlement day.
16. A program that adds the package can be released, whichever requests it makes and whatever its
    calendar reads. So nothing here may have a `proved require`, which that program would have to
    prove. State the condition in the claims instead, as `claim if … { … }`.
17. My yield to worst is never above the yield to the last day on which I can be called before the
    price rises.
18. A later payment is never less time away than an earlier one.
19. A zero-coupon bond's time to a payment depends on its coupon cycle, never on its odd periods.

## Other rules
- Rolling moves only the payment, the last one included. Periods run between the unrolled dates, and
  the yield discounts to the payment dates.
- 30/360 is the US rule, and actual/actual is ICMA's.
- The yield compounds in the last period too. Spreadsheets and US street quotes use simple interest
  there, so their yields differ for a bond with one payment left.
- The caller states the tolerance, in price per 100 of face value. It's 1e-9 by default.
- Every request refuses a bond with two coupons that roll to the same day. A call's payment may land
  on the same day as a coupon, and the two are then discounted for the same time.
- A coupon that's rolled back to settlement or before is the buyer's, who pays accrued interest for
  it, and it isn't discounted. Nor is a call's payment that's rolled back that far.
- A price that no real yield gives fails with `:no_yield` at any tolerance. That's one at or below
  the limit that the clean price falls toward as the yield grows: any payment that isn't discounted,
  less the accrued interest. For a zero-coupon bond, it's 0.
- If the day count leaves no time before the last payment, as on July 30 for a 30/360 bond that's due
  on July 31, every yield gives the same price. That price fails with `:any_yield_fits`, and others
  with `:no_yield`.
- On a coupon date nothing has accrued, or one day if interest accrues through the settlement day.
  Either way that coupon is the seller's, even if it's paid later. There is no ex-dividend period.
  Settlement needn't be on a business day.
- Under 30/360, when interest accrues through the settlement day, that day earns what the count gives
  it, so the answer is the one for the next day without it. In a period from January 15, January 30
  and 31 both have 16 days, and February 28 of a common year has 46.
- When interest accrues through the settlement day, a period's first day is one day even where 30/360
  would count none (January 30 to 31) or three (February 28 to March 1).
- If that's also the period's last day, the whole coupon has accrued instead. So a 30/360 period from
  January 30 to 31, which has no days, accrues none. One day would break rule 3.
- `first_coupon` has to be on the cycle that's counted back from `last_coupon`, or from maturity if
  there's none. A date that's off the cycle is refused, and isn't taken to mean an odd last period.
- A coupon is the rate times its period's length in years. So under actual/360 and actual/365,
  regular coupons differ in size, and the yield is on a year of 360 or 365 days too.
- Under 30/360, regular coupon dates are whole 30-day months apart. Otherwise, a count that starts on
  February's last day starts from the 30th only if the bond pays on the 30th or at month ends.
- A zero-coupon bond is one whose rate is exactly 0. Its coupon cycle is found as any bond's is, so
  without `coupon_day`, its issue date can still pick the day, and so move the time to a payment.
- Under actual/actual, an odd period is measured against the regular periods that it overlaps.
- The coupon rate can't be negative. The redemption has to be above zero for a price or a yield, but
  `coupon_schedule` and `accrued` don't look at it.
- A tolerance can't be negative. It may be zero, which asks for the exact price.
- A yield may be any float above -100% for each coupon period. So the top of the reported range of
  prices is huge or infinite for most bonds, and its bottom is about minus the accrued interest.
- A price inside that range still has no yield if it falls between the prices of two neighboring
  floats, and the tolerance covers neither. If it covers both, the nearer in price is returned.
- The two requests to worst refuse a negative notice period even if there are no calls, and a faulty
  call even if it's in the past. Of two calls that are out of order, the one listed later is at fault.
- The price to worst lists a price that's too large for a float as infinite, and only fails with
  `:overflow` if they all are. Otherwise rule 11 would break for a dear bond that can be called
  within days, whose yield to worst is near -100% for each coupon period.
- An ending that has no yield of its own can still be the worst, if the worst yield reprices it.
