# Reviews

## 2027-01-07, at 31c8d19
Tried, from a separate program that adds the package:
- 60,000 generated bonds against a model written from README.md and NOTES.md, with dates crowded
  around month ends, February, odd periods, holidays and calls. They covered every frequency, day
  count and roll, with and without accrual through settlement. Schedules, accruals, endings, prices
  and `analyze`'s answers agreed with it. The model adds up time as the package does, so it didn't
  find the bug below.
- Prices made from a known yield, and solved back. `analyze` solved all that had time left, even at
  a tolerance of 0. The price to worst at the yield to worst was always the price, within 1e-9. At a
  tolerance of 0, `yield_to_worst` refused 32 more. The three that I read had a call that's paid
  at once.
- One argument changed at a time, ties, extreme prices, yields and notice periods, 10,800 daily
  calls (0.3 s), calendars that try to change themselves, and README.md's two examples.

### Bug: under 30/360, an odd period that ends in February loses days from the time to later payments
Both bonds are semiannual and 30/360, with a coupon rate of 0, the default roll and `is_weekday`.

**A later payment is discounted less than an earlier one.** The bond is issued 2026-10-15 and due
2031-08-31, has one-date calls at 100 on 2027-03-01 and 2027-03-02, and settles on 2027-01-29. Both
calls are on business days, and pay just 100. README.md says that t is the time from settlement by
the bond's day count, which is 32 and 33 days.

| | Right | The program |
|-|-|-|
| Price to March 1, at a yield of 0.05 | 99.561982 | 99.561982 |
| Price to March 2, at a yield of 0.05 | 99.548325 | 99.575641, which is 31 days |
| Yield to worst, at a price of 101 | -0.108866, to March 1 | -0.112278, to March 2 |

With the issue date changed to 2026-08-31, the program gives the right column. With a 5% coupon and
a price of 101, the worst ending also moves from March 1 to March 2 with the issue date.

**So a zero-coupon bond's yield depends on its issue date.** The bond is due 2027-08-31, and settles
on 2027-01-08 at 97. Issued 2026-08-31, it yields 0.047827, for 232 days. Issued 2026-10-15, it
yields 0.048248, for 230 days. The buyer pays the same and gets the same on the same days, so the two
should agree, and they're 4 basis points apart. The US count from settlement to payment is 233 days.

### For the owner to decide
Each of these was seen. All but the second are as README.md or NOTES.md describes.
1. **A callable perpetual bond takes minutes.** Take a 6% 30/360 bond that's issued 2026-12-31, due
   9999-12-31 as a stand-in for never, and continuously callable at 100 from 2031-12-31. Its yield
   to worst on 2027-01-08 at 102 took 239 s if quarterly, 49 s if semiannual and 12 s if annual.
   `analyze` takes 0.03 s on a quarterly bond that long.
2. **Under 30/360, the time to the next coupon is the period's days less those before settlement,**
   which isn't always the count from settlement that README.md gives. From March 31 to July 15 it's
   104 days and not 105. A bond due 2028-08-01 has no yield at any price on 2028-07-31, though the
   US count leaves a day. That's a common convention, but neither README.md nor NOTES.md states it.
3. **A rising call price hides a lower yield.** A zero-coupon semiannual 30/360 bond is issued
   2024-03-15 and due 2034-03-15, with continuous calls from 2027-03-15 at 70, 2028-03-15 at 75 and
   2029-03-15 at 100. On 2027-01-08 at 66, its yield to worst is 0.058666. A call on 2028-03-14 is
   allowed but isn't tried, and yields 0.050348. Should a call's last open day be an ending too?
4. **A guessed coupon day can cost nearly a whole coupon, with no warning.** A 6% semiannual 30/360
   bond from 2026-10-15 to 2029-02-28 that pays on the 28th has accrued 0.033333 on 2027-08-30.
   Without `coupon_day`, the answer is 3.
5. **With no notice, a premium bond can have no yield to worst.** A 6% annual actual/365 bond is
   issued 2025-01-04, due 2032-01-04 and callable at 100 on any day from 2026-01-04. On 2027-01-07
   it's solved at 105.5. It's refused at 106, 107 and 108, though the range in the refusal runs to
   110.61, because no float's price is within the default tolerance.
6. **Accruing through settlement lowers short yields a lot,** since the day is both paid for and
   still to run. A 4.5% semiannual actual/actual bond due 2036-11-14, at par, yields 0.038094 a week
   before and 0 the day before. With it off, those are 0.044516 and 0.044500. The ticket asks for
   this, but README.md's example only shows a change of 0.2 basis points.
7. **Under 30/360, the settlement day may earn nothing, or three days.** In a period from
   2027-01-15, turning it on leaves January 31 at 16 days, and takes February 28 from 43 to 46. This
   is NOTES.md's open question.
8. **Two payments that roll to one day refuse the whole bond.** One with `last_coupon` on Saturday
   2028-01-15 that's due on Monday 2028-01-17 doesn't even get its accrued interest for 2026-06-01.

## 2027-01-07, second review, at b00c8e8
The code hasn't changed since the review above, so its bug is still there. Tried, where it didn't look:
- Shipping a caller: `stet release` of new programs that add the package, with `is_weekday`, a set of
  holidays, a port and the clock as their calendars.
- The time to 3.7 million payments, read back from the prices of 6,000 zero-coupon bonds that have a
  call on every day, and compared with a direct count from settlement. The three actual day counts
  always agreed. 30/360 was off by up to three days either way, and sometimes ran backward (bug 2).
- 4,000 actual/365 bonds, at prices from 1e-6 to 1e5 and from a day to 100 years before maturity,
  against 60-digit arithmetic. The 3,263 that were solved repriced within 1e-9, and their duration
  and convexity were right to 13 digits. The rest got a refusal, which I didn't check one by one.
- 20,000 callable bonds, with tolerances from 0 to 50, and holidays of up to 15 days around
  settlement. For all 19,338 that were solved, the price to worst at the yield to worst was the price.
- Terms that state a date which could be left out, and calls that meet weekends or accrual through
  settlement. Nothing panicked.

### Bug 1: a program that adds the package and calls `yield_to_worst` can't be released
1. Run `stet new app tool`, and delete its src/main.tests, src/rules.stet and test/run.sh.
2. In app, run `stet add PATH/TO/THIS/FOLDER finance/bondyield`, as README.md says.
3. Replace src/main.stet with README.md's example under "Callable bonds", and run `stet check --fix`.
4. Run `stet release`.

It should be released, since SPEC.md asks for a package that other programs import, and this is the
package's own example. Instead it exits with 1 and builds nothing:

    deps/finance.bondyield/src/ending.stet:199: not proved: it needs a `proved require` to give an
    answer here, and that leads to `Terms.cycle`, which is ordinary code that may panic or never return
    release: FAILED: the claim at deps/finance.bondyield/src/ending.stet:199 isn't proved.

The caller's `stet prove` fails too, so its own gate would be red. `stet run` and `stet build` work.
- One call of `yield_to_worst` is enough, with `is_weekday`, a set of holidays or a port.
- It still fails with `--fresh --thorough`, after `stet prove deps` has passed, and with this
  package's saved proofs copied in.
- README.md's first example is released. So is a program that makes the four requests that ignore
  calls, and one that only calls `price_to_worst`. That last one fails too, at src/accrual.stet:19 and
  src/ending.stet:127 and 128, if its calendar reads the clock.
- The package's own `stet release` passes, and so does a release of the same example from a folder
  inside the package. It takes a separate project to see this.

### Bug 2: 30/360 also miscounts the time to a payment when no odd period ends in February
This widens the first review's bug, so a fix for that case alone would leave these. Both bonds have a
coupon rate of 0, the default roll and `is_weekday`.

**With only regular periods, a later payment is discounted less than an earlier one.** A quarterly
bond is issued 2026-08-29 and due 2031-08-29, has one-date calls at 100 on 2027-05-31 and 2027-06-01,
and settles on 2027-04-15. Both calls are on weekdays, and both are 46 days away by the US count.

| | Right | The program |
|-|-|-|
| Price to May 31, at a yield of 0.05 | 99.367083 | 99.367083 |
| Price to June 1, at a yield of 0.05 | 99.367083 | 99.380799, which is 45 days |
| Yield to worst, at a price of 101 | -0.077119 | -0.078816 |

**An odd period that ends on a 31st gains a day.** A semiannual bond is due 2027-06-30, and settles
on 2026-11-10 at 97, which is 230 days before by the US count. Issued 2026-06-30, it yields 0.048248,
which is right. Issued 2026-10-15, it yields 0.048037, for 231 days, though the buyer pays the same
and gets the same on the same days. If the owner wants time added up period by period, this case can
stand, but README.md says that it's counted from settlement.

### For the owner to decide
Each of these was seen, and follows the rules as they're written.
1. **Giving the true `last_coupon` can move the other coupons, and cost a whole one.** A 6% semiannual
   30/360 bond from 2026-10-15 to 2029-12-30 pays on the 30th, and has accrued 0 on 2027-12-30. Add
   its real last coupon date, 2029-06-30, as a data feed would, and it pays on December 31 and has
   accrued 3. Maturity still shows the 30th, so README.md's advice on when to give `coupon_day`
   doesn't cover this. Should maturity settle the day when the issue date doesn't?
2. **Near par, the worst ending depends on the day of the week.** Take a 5% semiannual 30/360 bond from
   2024-06-01 to 2044-06-01, continuously callable at 100 from 2026-06-01, at 99.99. On 2027-06-09 and
   2027-06-11 it yields 0.04993 to worst, with a duration of 2.3. On 2027-06-10 it yields 0.048420,
   with a duration of 0.09. Notice then ends on a Saturday, and the wait until Monday earns nothing.
   Should a continuous call's first ending be its first business day?
3. **Accruing through settlement can take a par bond's duration from 11 years to a month.** The same
   bond, with `roll: :unadjusted`, settles at 100 on its coupon date 2027-06-01. With it off, the worst
   is maturity, at 0.050000 and a duration of 11.3619. With it on, the worst is 2027-07-01, at
   0.048816 and 0.0813.
4. **A clean price of zero or less gets a yield.** The bond of README.md's first example, with
   `is_weekday`, yields 1,169% at 0 and 7,517% at -0.5. So a missing quote that's stored as 0 isn't
   refused, unless nothing has accrued.
