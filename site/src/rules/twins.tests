import ./examples { car_of, exported, full, garage_of, seed, sheet }
import ./importing { import_cars }

test "each of another car's receipts stands for one row, and first for the one at its reading" {
  garage = garage_of([car_of(0, "Civic"), car_of(1, "Truck", [full(600)])])
  (twins, skipping) = find_twins(garage, [sheet("Civic", [full(300), full(600), full(900)])])
  expect twins == [Twin { row: full(600), reading: 600, elsewhere: "Truck" }]
  expect skipping == [sheet("Civic", [full(300), full(900)])]
}

test "a receipt that the file also has, for its own car, is no twin" {
  garage = garage_of([car_of(0, "Civic"), car_of(1, "Truck", [full(600)])]).with_ids(seed)
  truck = each(exported(garage)[0], sheet("Truck", [full(600)]))
  expect find_twins(garage, [sheet("Civic", [full(600)]), truck]).0.is_empty()

  // Another receipt at its reading doesn't account for it.
  other = sheet("Truck", [full(600, paid: 70)])
  expect find_twins(garage, [sheet("Civic", [full(600)]), other]).0.size == 1
}

test "a car isn't made for rows that are all skipped" {
  var garage = garage_of([car_of(0, "Civic", [full(600)])])
  import_cars(edit garage, find_twins(garage, [sheet("Van", [full(610)])]).1, seed)
  expect garage.cars.size == 1
}
