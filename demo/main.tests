import system { FakeLog, FakeStdout }

test "the demo prints the schedule, the analysis and a refusal" {
  var stdout = FakeStdout.new()
  code = with Console = edit stdout, Log = FakeLog.new() { main() }
  expect code == 0

  printed = stdout.out.utf8_lossy()
  expect printed.contains("2027-05-15 to 2027-11-15 pays 2.2500 on 2027-11-16\n")
  expect printed.contains("yield to maturity  4.9197%\naccrued interest   1.2215\n")
  expect printed.contains("at 101, the yield to worst is 3.7247%, to 2028-05-15\n")
  expect printed.contains("at -99.25, no yield gives that price: prices run from -1.2215")
}
