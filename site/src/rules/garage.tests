import ./examples { after_gap, car_id, car_of, full, garage_of, log_of }

fn names(garage: Garage) -> List<Text> { garage.cars.map(car => Text(car.name)) }

test "a name is trimmed, and has 1 to 30 characters" {
  expect name_from("\u{a0} Civic\t") == "Civic"
  expect name_from(each("", "  ", "\u{3000}")) is none
  letter = each("a", "é", "e\u{301}", "🚗")
  expect name_from(" {letter.repeat(30)} ") == letter.repeat(30)
  expect name_from(letter.repeat(31)) is none
}

test "a name is taken in any case, except by the car that has it" {
  var garage = garage_of([car_of(0, "Škoda"), car_of(1, "Truck")])
  expect garage.add(car_of(2, "šKODA")) fails Refusal.name_taken("Škoda")
  expect garage.rename(car_id(1), "škoda") fails Refusal.name_taken("Škoda")
  garage.rename(car_id(1), "TRUCK")
  expect names(garage) == ["Škoda", "TRUCK"]
}

test "there are 1 to 12 cars" {
  var garage = Garage()
  expect names(garage) == ["My car"]
  expect garage.remove(copy garage.cars[0]) fails Refusal.last_car
  for number in 1..12 { garage.add(car_of(u8(number), "Car {number}")) }
  expect garage.add(car_of(12, "One more")) fails Refusal.too_many_cars
}

test "a car that has gained a receipt since it was seen isn't removed" {
  truck = car_of(1, "Truck")
  var garage = garage_of([car_of(0, "Civic", [full(300)]), truck])
  garage.change_log(truck.id, log => log.add(full(300, paid: 70)))
  expect garage.remove(truck) fails Refusal.car_changed
  expect garage.spent() == 100
  garage.remove(copy garage.cars[1])
  expect garage.change_log(truck.id, log => log.add(full(600))) fails Refusal.car_gone
  expect garage.cars == [car_of(0, "Civic", [full(300)])]
}

test "a log from before there were cars opens as My car, with its gaps" {
  var log = log_of([full(0), after_gap(full(300)), after_gap(full(900))])
  for fill in [full(0), after_gap(full(900))] { log.delete(fill) }
  expect from_saved(json.encode(log))?.cars == [Car { id: uuid.nil, name: "My car", log }]
}

test "saved cars read back, unless they break a rule" {
  garage = garage_of([car_of(0, "Civic", [full(100), full(400)]), car_of(1, "Truck", [full(7)])])
  saved = json.encode(garage)
  expect from_saved(saved) == garage
  (from, to) = each(("Truck", "civic"), ("Truck", ""), ("400", "100"), ("cars", "carts"))
  expect from_saved(saved.replace(from, to)) is none
}

test "two cars' receipts at one reading get different ids" {
  garage = garage_of([car_of(0, "Civic", [full(300)]), car_of(1, "Truck", [full(300)])])
  fills = garage.with_ids(uuid.nil).fills()
  expect fills[0].id != fills[1].id
}
