# Reviews

## 2027-01-07, at 31c8d19
Tried, from a separate program that adds the package:
- 60,000 generated bonds against a model written from README.md and NOTES.md, with dates crowded
  around month ends, February, odd periods, holidays and calls. They covered every frequency, day
  count and roll, with and without accrual through settlement. Schedules, accruals, endings, prices
  and `analyze`'s answers agreed with it. The model adds up time as the package does, so it didn't
  find the bug below.
- Prices made from a known yield, and solved back. `analyze` solved all that had time left, even at
  a tolerance of 0. The price to worst at the yield to worst was always the price, within 1e-9. At a
  tolerance of 0, `yield_to_worst` refused 32 more. The three that I read had a call that's paid
  at once.
- One argument changed at a time, ties, extreme prices, yields and notice periods, 10,800 daily
  calls (0.3 s), calendars that try to change themselves, and README.md's two examples.

### Bug: under 30/360, an odd period that ends in February loses days from the time to later payments
Both bonds are semiannual and 30/360, with a coupon rate of 0, the default roll and `is_weekday`.

**A later payment is discounted less than an earlier one.** The bond is issued 2026-10-15 and due
2031-08-31, has one-date calls at 100 on 2027-03-01 and 2027-03-02, and settles on 2027-01-29. Both
calls are on business days, and pay just 100. README.md says that t is the time from settlement by
the bond's day count, which is 32 and 33 days.

| | Right | The program |
|-|-|-|
| Price to March 1, at a yield of 0.05 | 99.561982 | 99.561982 |
| Price to March 2, at a yield of 0.05 | 99.548325 | 99.575641, which is 31 days |
| Yield to worst, at a price of 101 | -0.108866, to March 1 | -0.112278, to March 2 |

With the issue date changed to 2026-08-31, the program gives the right column. With a 5% coupon and
a price of 101, the worst ending also moves from March 1 to March 2 with the issue date.

**So a zero-coupon bond's yield depends on its issue date.** The bond is due 2027-08-31, and settles
on 2027-01-08 at 97. Issued 2026-08-31, it yields 0.047827, for 232 days. Issued 2026-10-15, it
yields 0.048248, for 230 days. The buyer pays the same and gets the same on the same days, so the two
should agree, and they're 4 basis points apart. The US count from settlement to payment is 233 days.

### For the owner to decide
Each of these was seen. All but the second are as README.md or NOTES.md describes.
1. **A callable perpetual bond takes minutes.** Take a 6% 30/360 bond that's issued 2026-12-31, due
   9999-12-31 as a stand-in for never, and continuously callable at 100 from 2031-12-31. Its yield
   to worst on 2027-01-08 at 102 took 239 s if quarterly, 49 s if semiannual and 12 s if annual.
   `analyze` takes 0.03 s on a quarterly bond that long.
2. **Under 30/360, the time to the next coupon is the period's days less those before settlement,**
   which isn't always the count from settlement that README.md gives. From March 31 to July 15 it's
   104 days and not 105. A bond due 2028-08-01 has no yield at any price on 2028-07-31, though the
   US count leaves a day. That's a common convention, but neither README.md nor NOTES.md states it.
3. **A rising call price hides a lower yield.** A zero-coupon semiannual 30/360 bond is issued
   2024-03-15 and due 2034-03-15, with continuous calls from 2027-03-15 at 70, 2028-03-15 at 75 and
   2029-03-15 at 100. On 2027-01-08 at 66, its yield to worst is 0.058666. A call on 2028-03-14 is
   allowed but isn't tried, and yields 0.050348. Should a call's last open day be an ending too?
4. **A guessed coupon day can cost nearly a whole coupon, with no warning.** A 6% semiannual 30/360
   bond from 2026-10-15 to 2029-02-28 that pays on the 28th has accrued 0.033333 on 2027-08-30.
   Without `coupon_day`, the answer is 3.
5. **With no notice, a premium bond can have no yield to worst.** A 6% annual actual/365 bond is
   issued 2025-01-04, due 2032-01-04 and callable at 100 on any day from 2026-01-04. On 2027-01-07
   it's solved at 105.5. It's refused at 106, 107 and 108, though the range in the refusal runs to
   110.61, because no float's price is within the default tolerance.
6. **Accruing through settlement lowers short yields a lot,** since the day is both paid for and
   still to run. A 4.5% semiannual actual/actual bond due 2036-11-14, at par, yields 0.038094 a week
   before and 0 the day before. With it off, those are 0.044516 and 0.044500. The ticket asks for
   this, but README.md's example only shows a change of 0.2 basis points.
7. **Under 30/360, the settlement day may earn nothing, or three days.** In a period from
   2027-01-15, turning it on leaves January 31 at 16 days, and takes February 28 from 43 to 46. This
   is NOTES.md's open question.
8. **Two payments that roll to one day refuse the whole bond.** One with `last_coupon` on Saturday
   2028-01-15 that's due on Monday 2028-01-17 doesn't even get its accrued interest for 2026-06-01.
