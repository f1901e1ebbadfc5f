// Worked examples of interest that accrues through the settlement day.

import bondyield {
  Terms, accrued, analyze, is_weekday, price_at_yield, price_to_worst, yield_to_worst,
}
import /src/samples { bond, on, step_callable, unrolled }
import ./requests { yield_of }

fn turned_on(terms: Terms) -> Terms { Terms { ..terms, accrues_through_settlement: true } }

fn ten_year() -> Terms { bond("2026-11-15", "2036-11-15", 0.045) }

// The days and the interest, with the settlement day included.
fn owed(terms: Terms, settlement: Str) -> Text {
  accrual = accrued(turned_on(terms), on(settlement), is_weekday)
  "{accrual.days} of {accrual.days_in_period}, {accrual.interest.to_fixed(6)}"
}

test "the settlement day is only accrued if the terms say so, and the yield and the price follow" {
  (terms, days, interest, yield, duration, convexity, price) = each(
    (turned_on(ten_year()), 55, "0.683702", "0.046872", "7.8163", "73.5678", "96.110690"),
    (ten_year(), 54, "0.671271", "0.046889", "7.8161", "73.5649", "96.123120"),
  )
  day = on("2027-01-08")
  analysis = analyze(terms, day, 98.5, is_weekday)
  expect analysis.accrued.days == days and analysis.accrued.days_in_period == 181
  expect analysis.accrued.interest.to_fixed(6) == interest
  expect analysis.yield_to_maturity.to_fixed(6) == yield
  expect analysis.modified_duration.to_fixed(4) == duration
  expect analysis.convexity.to_fixed(4) == convexity
  expect price_at_yield(terms, day, 0.05, is_weekday).to_fixed(6) == price
}

test "accruing through settlement lowers the yield a lot in a bond's last week" {
  terms = unrolled(ten_year())
  expect yield_of(terms, "2036-11-08", 100.0).to_fixed(6) == "0.044516"
  expect yield_of(turned_on(terms), "2036-11-08", 100.0).to_fixed(6) == "0.038094"
}

test "through a settlement on the issue date or a coupon date, one day of the new period accrues" {
  expect owed(ten_year(), "2026-11-15") == "1 of 181, 0.012431"
  expect owed(ten_year(), "2027-11-15") == "1 of 182, 0.012363"

  day = on("2027-11-15")
  expect accrued(turned_on(ten_year()), day, is_weekday).period.start == day
}

test "accruing through settlement is refused on the eve of issue and on the maturity date" {
  day = each("2026-11-14", "2036-11-15")
  expect owed(ten_year(), day) fails bondyield.Problem.not_outstanding(on(day))
}

test "through a settlement on the eve of a coupon date or of maturity, the whole coupon accrues" {
  expect owed(ten_year(), "2027-05-14") == "181 of 181, 2.250000"
  expect owed(ten_year(), "2036-11-14") == "184 of 184, 2.250000"
  expect accrued(turned_on(ten_year()), on("2027-05-14"), is_weekday).period.end == on("2027-05-15")
  expect owed(bond("9999-06-30", "9999-12-31"), "9999-12-30") == "184 of 184, 2.500000"
}

test "in a long period, the settlement day earns its share of the regular period that it's in" {
  terms = Terms { ..ten_year(), issue: on("2026-10-01"), first_coupon: on("2027-05-15") }
  expect owed(terms, "2026-11-14") == "45 of 226, 0.550272"
  expect owed(terms, "2026-11-15") == "46 of 226, 0.562703"
}

test "the settlement day is accrued under actual/360 and actual/365" {
  terms = Terms { ..bond("2026-12-10", "2029-12-10", 0.06, :actual_360), frequency: :quarterly }
  expect owed(terms, "2027-01-08") == "30 of 90, 0.500000"
  expect owed(Terms { ..terms, day_count: :actual_365 }, "2027-01-08") == "30 of 90, 0.493151"
  expect analyze(turned_on(terms), on("2027-01-08"), 100.0, is_weekday).yield_to_maturity
      .to_fixed(6)
    == "0.059917"
}

test "accruing through settlement applies to the requests to worst, and changes no ending" {
  terms = turned_on(step_callable())
  day = on("2027-06-10")
  found = yield_to_worst(terms, day, 105.0, is_weekday)
  expect owed(terms, "2027-06-10") == "86 of 180, 1.911111"
  expect found.accrued == accrued(terms, day, is_weekday)

  usual = yield_to_worst(step_callable(), day, 105.0, is_weekday)
  expect found.endings.size == 9
  expect found.endings.map(each => each.ending) == usual.endings.map(each => each.ending)
  expect found.worst.date == on("2027-07-10") and found.worst.interest.to_fixed(6) == "2.555556"
  expect found.yield.to_fixed(6) == "-0.037128" and found.modified_duration.to_fixed(4) == "0.0906"

  priced = price_to_worst(terms, day, 0.06, is_weekday)
  expect priced.clean_price.to_fixed(6) == "103.263855" and priced.worst.date == on("2029-03-15")
}

test "a zero-coupon bond counts the settlement day, which doesn't affect its yield" {
  terms = Terms { ..ten_year(), coupon_rate: 0.0 }
  day = on("2027-01-08")
  analysis = analyze(turned_on(terms), day, 64.0, is_weekday)
  expect analysis.accrued.days == 55 and analysis.accrued.interest == 0.0
  expect analysis.yield_to_maturity.to_fixed(6) == "0.045796"
  expect analysis.yield_to_maturity == analyze(terms, day, 64.0, is_weekday).yield_to_maturity
}

// This bond earns 0.01 for each day that's counted.
fn owed_under_30_360(issue: Str, maturity: Str, settlement: Str) -> Text {
  owed(bond(issue, maturity, 0.036, :thirty_360), settlement)
}

test owed_under_30_360 {
  // Inside a period, a day earns what the count gives it, which may be nothing or several days.
  "2027-01-15", "2028-01-15", "2027-01-30" => "16 of 180, 0.160000"
  "2027-01-15", "2028-01-15", "2027-01-31" => "16 of 180, 0.160000"
  "2027-01-15", "2028-01-15", "2027-02-28" => "46 of 180, 0.460000"
  // The first day is one day, wherever it falls in the month.
  "2027-01-30", "2028-01-30", "2027-01-30" => "1 of 180, 0.010000"
  "2027-01-30", "2028-01-30", "2027-07-30" => "1 of 180, 0.010000"
  "2027-01-31", "2028-01-31", "2027-01-31" => "1 of 180, 0.010000"
  "2026-08-28", "2027-08-28", "2027-02-28" => "1 of 180, 0.010000"
  "2026-08-31", "2027-08-31", "2027-02-28" => "1 of 180, 0.010000"
  // The last day completes the period, whether 177 or all 180 days came before it.
  "2026-08-31", "2027-08-31", "2027-02-27" => "180 of 180, 1.800000"
  "2026-09-01", "2027-09-01", "2027-02-28" => "180 of 180, 1.800000"
  "2027-01-31", "2028-01-31", "2027-07-30" => "180 of 180, 1.800000"
  "2026-08-01", "2027-08-01", "2027-01-31" => "180 of 180, 1.800000"
  // So it does if it's also the first.
  "2027-01-30", "2028-01-31", "2027-01-30" => "0 of 0, 0.000000"
  "2027-02-28", "2028-03-01", "2027-02-28" => "3 of 3, 0.030000"
}
