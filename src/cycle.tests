import ./samples { on }

fn quarterly(anchor: Str, day: time.Day) -> Cycle {
  Cycle { frequency: :quarterly, anchor_month: month_number(on(anchor)), day }
}

test "a short month doesn't pull later dates back" {
  cycle = quarterly("2027-11-30", 30)
  expect cycle.has(on("2028-02-29")) and cycle.has(on("2029-02-28"))
  expect cycle.has(on("2028-05-30")) and not cycle.has(on("2028-05-29"))
  expect not cycle.has(on("2028-05-31")) and not cycle.has(on("2028-04-30"))
}

test "a regular period begins on its own first day" {
  cycle = quarterly("2030-02-15", 15)
  expect cycle.date_in(cycle.latest_month(on("2027-05-14"))) == on("2027-02-15")
  expect cycle.date_in(cycle.latest_month(on("2027-05-15"))) == on("2027-05-15")
  expect cycle.latest_month(on("0000-01-01")) == -2
}
