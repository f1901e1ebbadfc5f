# Notes

## Open questions about the spec
- **Does rolling move the accrual dates, or only the payment?** The spec rolls coupon dates, and also
  ends the schedule on the maturity date, which may be a holiday. Here periods run between the
  unrolled dates, as most bonds' do, and each has a rolled payment date, the last one included. The
  yield discounts to the payment dates.
- **Which 30/360, and which actual/actual?** Here they are the US rule and the ICMA rule, which are
  the usual ones for bonds. There is no 30E/360 or actual/actual ISDA.
- **Does the yield compound in the last period?** Here it does. Spreadsheets and US street quotes
  switch to simple interest there, so their yields differ for a bond with one payment left.
- **What is "the stated tolerance"?** The spec gives no number. Here the caller states it, in price
  per 100 of face value, and it is 1e-9 if they don't.

## Rules that must always hold
1. My bond's schedule only moves forward, has no gaps, and ends on its maturity date.
2. My settlement date is in exactly one coupon period.
3. I never accrue a negative number of days, or more days than the current period has.
4. The yield that I'm given reprices my bond to within my tolerance. If no yield does, the call fails
   and tells me which prices it could reach.
5. Duration and convexity are the exact derivatives of the formula that priced my bond.
6. No payment is rolled to a day that my calendar says is closed.
7. Looking up dates never changes my calendar.
