// How the coupon day is inferred: worked examples first, and then a comparison of terms that leave
// out `coupon_day` with the same terms that give it.

import bondyield {
  Call, DayCount, Frequency, Roll, Terms, accrued, analyze, coupon_schedule, is_weekday,
}
import time { Date }
import /src/samples { bond, on }
import ./requests { answers_to_maturity }

// Each period's end, before rolling, and its coupon.
fn coupons(terms: Terms) -> List<Text> {
  coupon_schedule(terms, is_weekday)
    .map(period => "{period.end} {period.coupon.to_fixed(6).without_trailing_zeros()}")
}

test "a bond from August 28 to February 28 pays on the 28th" {
  expect coupons(bond("2027-08-28", "2030-02-28", 0.06, :thirty_360))
    == ["2028-02-28 3", "2028-08-28 3", "2029-02-28 3", "2029-08-28 3", "2030-02-28 3"]
}

test "a trade accrues and is valued from the day that the issue date shows" {
  analysis =
    analyze(bond("2027-08-28", "2030-02-28", 0.06, :thirty_360), on("2028-08-29"), 99.0, is_weekday)
  expect analysis.accrued.interest.to_fixed(6) == "0.016667"
  expect analysis.accrued.days == 1 and analysis.accrued.days_in_period == 180
  expect analysis.yield_to_maturity.to_fixed(6) == "0.067130"
  expect analysis.modified_duration.to_fixed(4) == "1.4065"
  expect analysis.convexity.to_fixed(4) == "2.6910"
}

test "a bond from December 30 to June 30 pays on the 30th, unless coupon_day says otherwise" {
  terms = bond("2026-12-30", "2029-06-30", 0.06, :thirty_360)
  expect coupons(terms)
    == ["2027-06-30 3", "2027-12-30 3", "2028-06-30 3", "2028-12-30 3", "2029-06-30 3"]
  expect accrued(terms, on("2027-12-30"), is_weekday).interest == 0.0

  at_month_ends = coupon_schedule(Terms { ..terms, coupon_day: 31 }, is_weekday)
  expect at_month_ends.size == 6 and at_month_ends[0].end == on("2026-12-31")
}

test "an annual bond that's issued on February 28 of a leap year pays on the 28th" {
  terms = bond("2028-02-28", "2031-02-28", 0.06, :actual_actual)
  expect coupons(Terms { ..terms, frequency: :annual })
    == ["2029-02-28 6", "2030-02-28 6", "2031-02-28 6"]
}

test "a quarterly bond from May 30 to November 30 pays on the 30th, or at February's end" {
  ends = ["2027-08-30", "2027-11-30", "2028-02-29", "2028-05-30", "2028-08-30", "2028-11-30"]
  expect coupons(Terms {
    ..bond("2027-05-30", "2028-11-30", 0.06, :thirty_360),
    frequency: :quarterly,
  }) == ends.map(end => "{end} 1.5")
}

test "the issue date shows the day if first_coupon and last_coupon are both month ends" {
  terms = Terms {
    ..bond("2026-12-30", "2028-09-15", 0.06, :thirty_360),
    first_coupon: on("2027-06-30"),
    last_coupon: on("2028-06-30"),
  }

  expect coupons(terms) == ["2027-06-30 3", "2027-12-30 3", "2028-06-30 3", "2028-09-15 1.25"]
}

test "if the issue date and maturity both fit several days, the bond pays at month ends" {
  expect coupons(bond("2027-02-28", "2029-02-28", 0.06, :thirty_360))
    == ["2027-08-31 3", "2028-02-29 3", "2028-08-31 3", "2029-02-28 3"]
}

test "an issue date that isn't in a coupon month doesn't pick the coupon day" {
  expect coupons(bond("2026-10-30", "2028-06-30", 0.06, :thirty_360))
    == ["2026-12-31 1", "2027-06-30 3", "2027-12-31 3", "2028-06-30 3"]
}

test "an issue date whose day doesn't fit first_coupon doesn't pick the coupon day" {
  expect coupons(Terms {
    ..bond("2027-08-28", "2029-02-28", 0.06, :thirty_360),
    first_coupon: on("2028-02-29"),
  }) == ["2028-02-29 3.016667", "2028-08-31 3", "2029-02-28 3"]
}

test "a last_coupon at a month's end hides the day that maturity shows, unless coupon_day is given" {
  terms = bond("2026-10-15", "2029-12-30", 0.06, :thirty_360)
  day = on("2027-12-30")
  expect accrued(terms, day, is_weekday).interest == 0.0

  with_last_coupon = Terms { ..terms, last_coupon: on("2029-06-30") }
  owed = accrued(with_last_coupon, day, is_weekday)
  expect owed.interest == 3.0 and owed.days == 180 and owed.days_in_period == 180
  expect accrued(Terms { ..with_last_coupon, coupon_day: 30 }, day, is_weekday).interest == 0.0
}

fn is_regular(terms: Terms, date: Date, day: Int) -> Bool {
  last = terms.last_coupon else terms.maturity
  (last.month - date.month) % terms.frequency.months == 0 and date == date.with_day(day)
}

// Tries each day in turn, with none of the package's code. Returns none if no day fits the given
// coupon dates.
fn picked_day(terms: Terms) -> time.Day? {
  last = terms.last_coupon else terms.maturity
  fitting = List.filled_by(31, i => i + 1).filter(day => {
    is_regular(terms, last, day) and is_regular(terms, terms.first_coupon else last, day)
  })

  time.Day.of(
    try (fitting.filter(day => is_regular(terms, terms.issue, day)).max() else fitting.max())
  )
}

// What each of the six requests returns or fails with.
fn answers(terms: Terms, settlement: Date) -> List<Text> {
  callable = Terms {
    ..terms,
    calls: [Call { date: settlement, price: 100.0, is_continuous: true }],
  }

  answers_to_maturity(terms, settlement, is_weekday) + [
    "{bondyield.price_to_worst(callable, settlement, 0.07, is_weekday)}" catch problem {
      "{problem}"
    },
    "{bondyield.yield_to_worst(callable, settlement, 101.0, is_weekday)}" catch problem {
      "{problem}"
    },
  ]
}

fn expect_as_if_given(terms: Terms, settlement: Date) {
  if picked_day(terms) is some(day) {
    expect answers(terms, settlement) == answers(Terms { ..terms, coupon_day: day }, settlement)
  } else {
    expect coupon_schedule(terms, is_weekday) fails :off_cycle(_)
  }
}

// Months are counted from January 2027, and 2028 is a leap year.
fn date_in(month: Int, day: Int) -> Date {
  Date { year: 2027 + month / 12, month: month % 12 + 1, day: 1 }.with_day(day)
}

type LateDay = Int where 27 <= it <= 31
type Periods = Int where 1 <= it <= 4

test "leaving out coupon_day gives the answers of the day that the rule picks" (
  frequency: Frequency,
  day_count: DayCount,
  roll: Roll,
  month_pick: u8,
  issue_day: LateDay,
  first_day: LateDay?,
  last_day: LateDay,
  periods: Periods,
  has_last_coupon: Bool,
  day_pick: u16,
) {
  first_month = 12 + Int(month_pick) % 24
  last_month = first_month + periods * frequency.months
  last = date_in(last_month, last_day)

  // Two issue dates in three are in a coupon month.
  issue_month = first_month - each(frequency.months, 12, 1)
  terms = Terms {
    issue: date_in(issue_month, issue_day),
    maturity: if has_last_coupon { date_in(last_month + 2, 15) } else { last },
    coupon_rate: 0.06,
    frequency,
    day_count,
    first_coupon: first_day.map(day => date_in(first_month, day)),
    last_coupon: if has_last_coupon { last } else { none },
    roll,
  }

  life = time.days_between(terms.issue, terms.maturity)
  expect_as_if_given(
    terms,
    terms.issue.plus_days(Int(day_pick) % life) else panic("it's near 2028"),
  )
}

// Few generated bonds are due in February, where the most days fit.
test "leaving out coupon_day gives the rule's day for a bond that's due at a short month's end" {
  frequency = each(Frequency.all)
  due_month = each(25, 27, 37)
  first_coupons: List<Date?> = [none, date_in(due_month - frequency.months, 31)]
  for issue_month in 1..=13 {
    for issue_day in 27..=31 {
      for first_coupon in first_coupons {
        terms = Terms {
          issue: date_in(due_month - frequency.months - issue_month, issue_day),
          maturity: date_in(due_month, 31),
          coupon_rate: 0.06,
          frequency,
          day_count: :thirty_360,
          first_coupon,
        }

        expect_as_if_given(terms, date_in(due_month - 1, 29))
      }
    }
  }
}
