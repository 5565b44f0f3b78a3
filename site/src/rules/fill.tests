import ./examples { full }

test "gallons and dollars are taken as they are" {
  fill = full(100, amount: 11.204, paid: 38.75)
  expect fill.gallons() == 11.204 and fill.cost() == 38.75
}

test "liters become US gallons" {
  expect Fill { ..full(100, amount: 40), unit: :liters }.gallons() == 10.566882
  expect Fill { ..full(100, amount: 0.001), unit: :liters }.gallons() == 0.000264
  expect Fill { ..full(100, amount: 999.999), unit: :liters }.gallons() == 264.171788
}

test "foreign money becomes dollars, to the nearest cent" {
  exchange = Exchange { currency: :cad, rate: 0.73 }
  expect Fill { ..full(100, paid: 62.50), exchange }.cost() == 45.63
  expect Fill { ..full(100, paid: 62.48), exchange }.cost() == 45.61
}
