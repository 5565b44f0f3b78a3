import ./examples { after_gap, day, full, log_of, partial }

test "a receipt counts even when its stretch doesn't" {
  log = log_of([
    partial(1, paid: 1), full(2, paid: 2), partial(3, paid: 4), full(4, paid: 8),
    partial(5, paid: 16), after_gap(full(6, paid: 32)), partial(7, paid: 64),
  ])
  expect shares_of(log) == Shares { opening: 3, measured: 12, left_out: 48, carried: 64 }
}

test "a receipt belongs to the month that it was paid in" {
  months = by_month([
    full(1, paid: 1),
    partial(2, paid: 2, on_day: 30),
    full(3, paid: 4, on_day: 31),
    full(4, paid: 8, on_day: 365),
  ])
  expect months.keys() == [0, 31, 365].map(number => day(number).year_month())
  expect months.values() == [3, 4, 8]
}
