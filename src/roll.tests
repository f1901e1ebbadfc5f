import ./samples { on }

fn paid_on(due: Str, roll: Roll) -> Date? {
  rolled(on(due), roll, date => date.weekday() <= 5 and date != on("2027-05-31"))
}

test "a business day stays where it is" {
  expect paid_on("2027-05-14", each(Roll.all)) == on("2027-05-14")
}

test "a weekend is rolled the way that the rule says" {
  expect paid_on("2027-05-15", each(:following, :modified_following)) == on("2027-05-17")
  expect paid_on("2027-05-16", each(:preceding, :modified_preceding)) == on("2027-05-14")
  expect paid_on("2027-05-15", :unadjusted) == on("2027-05-15")
}

test "only a modified rule stays in the month" {
  expect paid_on("2027-05-29", :following) == on("2027-06-01")
  expect paid_on("2027-05-29", :modified_following) == on("2027-05-28")
  expect paid_on("2027-05-02", :preceding) == on("2027-04-30")
  expect paid_on("2027-05-02", :modified_preceding) == on("2027-05-03")
}

test "a modified rule can use the month's first and last days" {
  expect paid_on("2027-11-28", :modified_following) == on("2027-11-29")
  expect paid_on("2028-01-29", :modified_following) == on("2028-01-31")
  expect paid_on("2027-10-03", :modified_preceding) == on("2027-10-01")
}

test "a closure of several months is crossed, and a modified rule then turns around" {
  (roll, paid) = each(
    (Roll.following, "2027-07-01"),
    (:modified_following, "2027-03-31"),
    (:preceding, "2027-03-31"),
    (:modified_preceding, "2027-07-01"),
  )
  expect rolled(on("2027-05-15"), roll, date => date.month is not 4..=6) == on(paid)
}

test "the search for a business day stops at the first and the last date" {
  expect rolled(on("9999-12-01"), :following, _ => false) is none
  expect rolled(on("0000-02-01"), :preceding, _ => false) is none
}
