import ./cycle { Frequency }
import ./samples { is_near, on }

fn cycle_through(anchor: Str, frequency: Frequency) -> Cycle {
  date = on(anchor)
  Cycle { frequency, anchor_month: month_number(date), day: date.day }
}

// Counts days for a semiannual bond that has a coupon on `anchor`.
fn thirty_360(anchor: Str, from: Str, to: Str) -> Int {
  DayCount.thirty_360.days(cycle_through(anchor, :semiannual), on(from), on(to))
}

test thirty_360 {
  "2027-01-15", "2027-01-15", "2027-03-01" => 46
  "2027-01-15", "2027-01-15", "2027-03-31" => 76
  "2027-01-31", "2027-01-31", "2027-03-31" => 60
  "2027-01-30", "2027-01-30", "2027-01-31" => 0
  "2027-01-31", "2027-01-31", "2027-02-28" => 28
  "2027-08-31", "2027-02-28", "2027-03-01" => 1
  "2027-08-30", "2027-02-28", "2027-08-29" => 179
  "2027-08-28", "2027-02-28", "2027-03-28" => 30
  "2027-08-31", "2027-08-31", "2028-02-29" => 180
  "2027-08-29", "2027-02-28", "2027-08-29" => 180
  "2027-03-31", "2027-02-28", "2027-02-28" => 0
  "2027-03-31", "2028-02-28", "2028-03-31" => 33
}

test "actual/360 and actual/365 count the leap day, and keep their year's length" {
  cycle = cycle_through("2028-01-01", :annual)
  expect DayCount.actual_360.years(cycle, on("2028-01-01"), on("2029-01-01")) == 366.0 / 360.0
  expect DayCount.actual_365.years(cycle, on("2028-01-01"), on("2029-01-01")) == 366.0 / 365.0
}

fn icma(anchor: Str, frequency: Frequency, from: Str, to: Str) -> F64 {
  DayCount.actual_actual.years(cycle_through(anchor, frequency), on(from), on(to))
}

// These are the worked examples in ISDA's 1998 memo on the actual/actual conventions.
test "actual/actual measures an odd period against the regular ones that it overlaps" {
  expect icma("2004-05-01", :semiannual, "2003-11-01", "2004-05-01") == 0.5
  expect is_near(icma("1999-07-01", :annual, "1999-02-01", "1999-07-01"), 150.0 / 365.0)
  expect is_near(icma("2003-07-15", :semiannual, "2002-08-15", "2003-07-15"), 0.5 + 153.0 / 368.0)
  expect is_near(icma("2000-01-30", :semiannual, "2000-01-30", "2000-06-30"), 152.0 / 364.0)
  expect is_near(icma("1999-08-31", :quarterly, "1999-11-30", "2000-04-30"), 0.25 + 61.0 / 368.0)
}

test "actual/actual works where a regular period sticks out of the years 0 to 9999" {
  expect is_near(icma("0000-07-01", :annual, "0000-01-01", "0000-07-01"), 182.0 / 366.0)
  expect is_near(icma("9999-07-01", :annual, "9999-07-01", "9999-12-31"), 183.0 / 366.0)
}
