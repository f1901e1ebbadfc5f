// Compares terms that leave out `coupon_day` with the same terms that give it. The day is found by
// trying each one in turn, with none of the package's code.

import bondyield { Call, DayCount, Frequency, Roll, Terms, is_weekday }
import time { Date }
import ./requests { answers_to_maturity }

fn is_regular(terms: Terms, date: Date, day: Int) -> Bool {
  last = terms.last_coupon else terms.maturity
  (last.month - date.month) % terms.frequency.months == 0 and date == date.with_day(day)
}

// Returns none if no day fits the given coupon dates.
fn picked_day(terms: Terms) -> time.Day? {
  last = terms.last_coupon else terms.maturity
  fitting = List.filled_by(31, i => i + 1).filter(day => {
    is_regular(terms, last, day) and is_regular(terms, terms.first_coupon else last, day)
  })

  time.Day.of(
    try (fitting.filter(day => is_regular(terms, terms.issue, day)).max() else fitting.max())
  )
}

// What each of the six requests returns or fails with.
fn answers(terms: Terms, settlement: Date) -> List<Text> {
  callable = Terms {
    ..terms,
    calls: [Call { date: settlement, price: 100.0, is_continuous: true }],
  }

  answers_to_maturity(terms, settlement, is_weekday) + [
    "{bondyield.price_to_worst(callable, settlement, 0.07, is_weekday)}" catch problem {
      "{problem}"
    },
    "{bondyield.yield_to_worst(callable, settlement, 101.0, is_weekday)}" catch problem {
      "{problem}"
    },
  ]
}

fn expect_as_if_given(terms: Terms, settlement: Date) {
  if picked_day(terms) is some(day) {
    expect answers(terms, settlement) == answers(Terms { ..terms, coupon_day: day }, settlement)
  } else {
    expect bondyield.coupon_schedule(terms, is_weekday) fails :off_cycle(_)
  }
}

// Months are counted from January 2027, and 2028 is a leap year.
fn date_in(month: Int, day: Int) -> Date {
  Date { year: 2027 + month / 12, month: month % 12 + 1, day: 1 }.with_day(day)
}

type LateDay = Int where 27 <= it <= 31
type Periods = Int where 1 <= it <= 4

test "leaving out coupon_day gives the answers of the day that the rule picks" (
  frequency: Frequency,
  day_count: DayCount,
  roll: Roll,
  month_pick: u8,
  issue_day: LateDay,
  first_day: LateDay?,
  last_day: LateDay,
  periods: Periods,
  has_last_coupon: Bool,
  day_pick: u16,
) {
  first_month = 12 + Int(month_pick) % 24
  last_month = first_month + periods * frequency.months
  last = date_in(last_month, last_day)

  // Two issue dates in three are in a coupon month.
  issue_month = first_month - each(frequency.months, 12, 1)
  terms = Terms {
    issue: date_in(issue_month, issue_day),
    maturity: if has_last_coupon { date_in(last_month + 2, 15) } else { last },
    coupon_rate: 0.06,
    frequency,
    day_count,
    first_coupon: first_day.map(day => date_in(first_month, day)),
    last_coupon: if has_last_coupon { last } else { none },
    roll,
  }

  life = time.days_between(terms.issue, terms.maturity)
  expect_as_if_given(
    terms,
    terms.issue.plus_days(Int(day_pick) % life) else panic("it's near 2028"),
  )
}

// Few generated bonds are due in February, where the most days fit.
test "so it does for each late issue date, if the bond is due at the end of a short month" {
  frequency = each(Frequency.all)
  due_month = each(25, 27, 37)
  first_coupons: List<Date?> = [none, date_in(due_month - frequency.months, 31)]
  for issue_month in 1..=13 {
    for issue_day in 27..=31 {
      for first_coupon in first_coupons {
        terms = Terms {
          issue: date_in(due_month - frequency.months - issue_month, issue_day),
          maturity: date_in(due_month, 31),
          coupon_rate: 0.06,
          frequency,
          day_count: :thirty_360,
          first_coupon,
        }

        expect_as_if_given(terms, date_in(due_month - 1, 29))
      }
    }
  }
}
