import ./examples { day, full, log_of }

test "a fill that's opened and saved is unchanged" (fill: Fill) {
  expect Entry.from(fill).fill() == fill
}

test "either price gives the other" {
  var entry = Entry { date: day(0), amount: 11.204, unit_price: 3.459 }
  entry.price_by(:unit_price)
  expect entry.paid == 38.75
  entry.paid = 40
  entry.price_by(:total)
  expect entry.unit_price == 3.570
  entry.amount = none
  entry.price_by(:total)
  expect entry.unit_price is none and entry.paid == 40
}

test "foreign money needs a rate, and is offered its own latest" {
  log = log_of([
    Fill { ..full(1), exchange: Exchange { currency: :cad, rate: 0.7 } },
    Fill { ..full(2), exchange: Exchange { currency: :cad, rate: 0.73 } },
    full(3),
  ])
  var entry = Entry { date: day(0), odometer: 4, paid: 60 }
  entry.choose_currency(:cad, log)
  entry.amount = 40
  expect entry.unit == :liters and entry.fill()?.cost() == 43.80
  entry.choose_currency(:mxn, log)
  expect entry.fill() is none
  entry.choose_currency(none, log)
  expect entry.unit == :liters and entry.fill()?.cost() == 60
}
