import test_tabs { css, open_tab, role }
import ../driver {
  cells, choose, figures, figures_of, fill_truck_on, move_fill, open_cars, open_civic_and_truck,
  open_with, remove_car, stored_cars,
}
import ../rules/examples { after_gap, car_of, full }

with test_tabs

test "a stray receipt moves to its own car with its id, and one Undo puts it back" {
  tab = open_civic_and_truck()
  fill_truck_on(tab, 50_960, "2027-01-25")
  expect figures(tab) == ["19.2 mpg", "16.7¢", "$190.00"]
  expect figures_of(tab, "All cars") == ["18.0 mpg", "18.3¢", "$330.00"]
  choose(tab, "Civic")
  before = stored_cars(tab)
  move_fill(tab, 50_960, "Truck")
  expect tab.is_visible("Fill moved to Truck.")
  expect figures(tab) == ["30.0 mpg", "10.0¢", "$120.00"]
  expect figures_of(tab, "Truck") == ["16.5 mpg", "21.2¢", "$210.00"]
  expect figures_of(tab, "All cars") == ["22.3 mpg", "14.7¢", "$330.00"]
  expect stored_cars(tab)[1].log.fills[2] == before[0].log.fills[4]
  tab.click("Undo last change")
  expect stored_cars(tab) == before
}

test "a fill that doesn't fit the other car changes neither" {
  (reading, date, reason) = each(
    (50_600, "2027-01-15", "You already have a fill at 50,600 mi on Jan 9, 2027."),
    (50_900, "2027-01-05", "The odometer was only at 50,600 mi on Jan 9, 2027"),
  )
  tab = open_civic_and_truck()
  before = stored_cars(tab)
  move_fill(tab, reading, "Truck", date: date)
  expect tab.has_text(css("dialog .alert"), "It can't be moved to Truck. {reason}")
  tab.click("Cancel")
  expect stored_cars(tab) == before and cells(tab, 1)[0] == "Jan 22, 2027"
  expect tab.is_disabled("Undo last change")
}

test "a moved fill leaves its gap behind, and takes its mark along only if that's still ticked" {
  keeps_mark = each(true, false)
  tab = open_cars([
    car_of(0, "Civic", [full(0), after_gap(full(300)), full(600)]),
    car_of(1, "Truck", [full(0)]),
  ])
  tab.click("Edit the fill at 300 mi")
  tab.type(role(:field, "Car"), "Truck")
  if not keeps_mark { tab.click("I missed a fill before this one") }
  tab.click("Save changes")
  expect cells(tab, 5) == ["Left out", "Start"]
  choose(tab, "Truck")
  expect cells(tab, 5) == [if keeps_mark { "Left out" } else { "30.0 mpg" }, "Start"]
}

test "an mpg that was confirmed for one car is questioned again in another" {
  tab = open_cars([car_of(0, "Civic", [full(0), full(900)]), car_of(1, "Truck", [full(0)])])
  tab.click("No, that's right")
  move_fill(tab, 900, "Truck")
  choose(tab, "Truck")
  expect cells(tab, 5) == ["Too good? 90.0 mpg", "Start"]
}

test "a fill isn't moved to a car that another tab has just removed" {
  (mine, other) = (open_civic_and_truck(), open_tab("/"))
  mine.click("Edit the fill at 50,900 mi")
  mine.type(role(:field, "Car"), "Truck")
  remove_car(other, "Truck")
  mine.click("Save changes")
  expect mine.texts(css("dialog .alert")) == ["That car has been removed in another tab."]
  expect figures(other)[2] == "$120.00"
}

test "with one car there's no car to pick" {
  tab = open_with([full(0)])
  tab.click("Edit the fill at 0 mi")
  expect tab.count(role(:field, "Car")) == 0
}
