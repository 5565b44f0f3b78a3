import ./examples { full, log_of }

test "a receipt is taken for one of the log's only if its date, amount and total all match" {
  log = log_of([full(300)])
  others = [full(310, on_day: 1), full(320, 11), full(330, paid: 31)]
  expect with_corrected_readings(others, log) == others
  expect with_corrected_readings([full(310), full(600)], log) == [full(300), full(600)]
}
