// A bond's terms, and the coupon dates that follow from them.

import time { Date }
import ./cycle { Cycle, Frequency, is_month_end, month_number }
import ./day_count { DayCount }
import ./problem { Problem }
import ./roll { Roll }

// The issuer's right to repay the bond early, at `price` per 100 of face value. A continuous call
// is open from `date` until the day before the next call's date, or before maturity if it's the
// last. Any other is for that date only.
pub data Call { date: Date, price: F64, is_continuous: Bool }

pub data Terms {
  // The day that interest starts to accrue, also called the dated date.
  issue: Date,
  maturity: Date,
  // The yearly rate as a fraction, so 5% is 0.05.
  coupon_rate: F64,
  frequency: Frequency,
  day_count: DayCount,
  // Give this for a long first period. Otherwise it's the first regular date after `issue`.
  first_coupon: Date? = none,
  // The last coupon date before maturity. Give this for a short or a long last period.
  last_coupon: Date? = none,
  // The day of the month that coupons fall on, where 31 is the end of every month. Without it, the
  // day is inferred from the dates. Give it for a month-end bond that's issued just before a coupon
  // date, and for a bond that pays on an earlier day which none of its dates shows.
  coupon_day: time.Day? = none,
  // What's repaid at maturity, per 100 of face value.
  redemption: F64 = 100.0,
  // How a payment moves if it's due on a day that isn't a business day.
  roll: Roll = :following,
  // In date order. Only the yield and the price to worst look at these, or at the notice period.
  calls: List<Call> = [],
  // A call can't take effect until this many calendar days after settlement.
  notice_days: Int = 30,
  // Whether accrued interest includes the settlement day. This changes nothing that the bond pays.
  accrues_through_settlement: Bool = false,
}

// The next few functions are the rules for a bond's dates, as claims state them. They share nothing
// with the code below on purpose, so that one slip can't change both.

// Whether `date` is a regular coupon date if the bond pays on `day`, or at a shorter month's end.
internal spec fn Terms.is_regular(self, date: Date, day: Int) -> Bool {
  last = @last_coupon else @maturity
  months = 12 * (last.year - date.year) + last.month - date.month
  date.day == min(day, time.days_in_month(date.year, date.month)) and match @frequency {
    :annual => months.floor_mod(12) == 0
    :semiannual => months.floor_mod(6) == 0
    :quarterly => months.floor_mod(3) == 0
  }
}

// Whether paying on this day of the month agrees with the coupon dates and the day that are given.
internal spec fn Terms.could_pay_on(self, day: Int) -> Bool {
  @is_regular(@last_coupon else @maturity, day)
    and (if @first_coupon is some(first) { @is_regular(first, day) })
    and (if @coupon_day is some(given) { day == given })
}

// Whether it also makes the issue date a regular coupon date.
internal spec fn Terms.issue_fits(self, day: Int) -> Bool {
  @could_pay_on(day) and @is_regular(@issue, day)
}

// Month ends can agree with several days. The bond pays on the latest that the issue date fits, or
// on the latest of all if it fits none.
internal spec fn Terms.pays_on(self, day: Int) -> Bool {
  if any other in 1..=31 { @issue_fits(other) } {
    @issue_fits(day) and every other in 1..=31 {
      if @issue_fits(other) { other <= day }
    }
  } else {
    @could_pay_on(day) and every other in 1..=31 {
      if @could_pay_on(other) { other <= day }
    }
  }
}

internal spec fn Terms.has_valid_dates(self) -> Bool {
  opaque

  @issue < @maturity
    and (if @last_coupon is some(last) { @issue < last < @maturity })
    and (if @first_coupon is some(first) { @issue < first <= (@last_coupon else @maturity) })
    and any day in 1..=31 { @could_pay_on(day) }
}

// Whether `problem` is something that's really wrong with the dates.
internal spec fn Terms.has_date_fault(self, problem: Problem) -> Bool {
  opaque

  last = @last_coupon else @maturity
  not @has_valid_dates() and match problem {
    :maturity_not_after_issue => @maturity <= @issue
    :last_coupon_out_of_order =>
      @last_coupon is some(date) and (date <= @issue or date >= @maturity)
    :first_coupon_out_of_order => @first_coupon is some(date) and (date <= @issue or date > last)
    // The cycle is counted back from the last regular date, so only `coupon_day` can put that off.
    :off_cycle(date) => (every day in 1..=31 { not @could_pay_on(day) })
      and if @coupon_day is some(given) and not @is_regular(last, given) {
        date == last
      } else {
        date == @first_coupon
      }
    else => false
  }
}

// The claim on `cycle` says which day of the month that is.
internal spec fn Terms.is_coupon_date(self, date: Date) -> Bool {
  opaque

  date == @maturity
    or (@issue < date <= (@last_coupon else @maturity)
      and (if @first_coupon is some(first) { first <= date })
      and @is_regular(date, @cycle().day))
}

// Regular coupon dates are counted back from this one.
internal fn Terms.last_regular_date(self) -> Date { @last_coupon else @maturity }

internal fn Terms.cycle(self) -> Cycle {
  claim if any day in 1..=31 { @could_pay_on(day) } { @pays_on(result.day) }

  Cycle {
    frequency: @frequency,
    anchor_month: month_number(@last_regular_date()),
    day: @coupon_day else @implied_day(),
  }
}

// The day of the month that the dates show.
fn Terms.implied_day(self) -> time.Day {
  last = @last_regular_date()
  first = @first_coupon else last
  earliest = max(first.day, last.day)
  if not (is_month_end(first) and is_month_end(last)) { return earliest }

  // Every day from `earliest` on fits those two. An issue date at a month's end fits the 31st too.
  if @issue.day < earliest or is_month_end(@issue) { return 31 }

  in_coupon_month = (month_number(last) - month_number(@issue)).floor_mod(@frequency.months) == 0
  if in_coupon_month { @issue.day } else { 31 }
}

internal proof fn regular_dates_are_on_cycle(terms: Terms, date: Date) {
  claim terms.is_regular(date, terms.cycle().day) == terms.cycle().has(date)
}

internal fn Terms.days(self, from: Date, to: Date) -> Int { @day_count.days(@cycle(), from, to) }

internal fn Terms.years(self, from: Date, to: Date) -> F64 { @day_count.years(@cycle(), from, to) }

// Returns the interest that 100 of face value earns between two dates.
internal fn Terms.interest(self, from: Date, to: Date) -> F64 {
  claim if 0.0 <= @coupon_rate <= 1e50 { result.is_finite() }

  100.0 * @coupon_rate * @years(from, to)
}

// Returns what's wrong with the dates, if they contradict each other.
internal fn Terms.date_problem(self) -> Problem? {
  claim (result is none) == @has_valid_dates()
  claim if result is some(problem) { @has_date_fault(problem) }

  if @maturity <= @issue { return :maturity_not_after_issue }
  if @last_coupon is some(date) and not (@issue < date < @maturity) {
    return :last_coupon_out_of_order
  }

  last = @last_regular_date()
  first = @first_coupon else last
  if not (@issue < first <= last) { return :first_coupon_out_of_order }

  // A date that's off the cycle is likely a typing mistake, and would move every coupon.
  cycle = @cycle()
  if cycle.has(first) and cycle.has(last) { return none }

  // A day that was inferred only misses `last` if it came from `first`, so that's the one at fault.
  :off_cycle(if @coupon_day is none or cycle.has(last) { first } else { last })
}

// Returns the day that each coupon period ends, before any rolling.
internal fn Terms.coupon_dates(self) -> List<Date> {
  claim fails == (@date_problem() is not none)
  claim if fails problem { @has_date_fault(problem) }
  claim if succeeds {
    every date in result { @is_coupon_date(date) }
  }

  claim if succeeds {
    every date: Date {
      if @is_coupon_date(date) { result.has(date) }
    }
  }

  claim if succeeds {
    result.size > 0 and @issue < result[0] and result[result.size - 1] == @maturity
  }

  claim if succeeds {
    every i in 1..result.size { result[i - 1] < result[i] }
  }

  if @date_problem() is some(problem) { fail problem }

  cycle = @cycle()
  step = @frequency.months
  var month = match @first_coupon {
    some(date) => month_number(date)
    none => cycle.latest_month(@issue) + step
  }

  var dates = List<Date>()
  while month < cycle.anchor_month {
    invariant every date in dates { month_number(date) < min(month, cycle.anchor_month) }
    invariant month >= 0 and (month - cycle.anchor_month).floor_mod(step) == 0
    invariant month <= cycle.anchor_month
    invariant @is_coupon_date(cycle.date_in(month))
    invariant every date: Date {
      if @is_coupon_date(date) and month_number(date) < month { dates.has(date) }
    }

    dates.push(cycle.date_in(month))
    month += step
  }

  if @last_coupon is some(date) { dates.push(date) }
  dates.push(@maturity)
  dates
}
