import json
import test_tabs { BrowserTab, css, open_tab, role, wait }
import uuid
import ../driver {
  add_car, car_names, cells, choose, edit_cars, enter, erase_log, figures, figures_of,
  fill_truck_on, fill_up, is_on_screen, open_cars, open_civic_and_truck, open_on_phone, open_with,
  remove_car, rename_car, stored_cars,
}
import ../rules/examples { after_gap, car_of, day, full, garage_of, january }
import ../rules/garage { Car }
import ../rules/sample { sample_log }

with test_tabs

const removed = "Your car has been removed in another tab. Choose a car before you save a fill."

fn chosen(tab: BrowserTab) -> List<Text> { tab.texts(css("[aria-selected=true] .name")) }

test "an older log opens as My car, and a second car leaves it as it was" {
  tab = open_with(january(2027))
  expect car_names(tab) == ["My car"] and figures(tab) == ["30.0 mpg", "10.0¢", "$120.00"]
  expect tab.count(css("#pump-car")) == 0
  rename_car(tab, "My car", "Civic")
  add_car(tab, "Truck")
  fill_truck_on(tab, 50_300, "2027-01-02")
  fill_truck_on(tab, 50_600, "2027-01-09")
  for (name, problem) in [
    (" civic ", "You already have a car named Civic."),
    (" ", "A name needs 1 to 30 characters."),
  ] {
    add_car(tab, name)
    expect tab.texts(css("dialog .alert")) == [problem]
    tab.click("Cancel")
  }

  tab.reload()
  expect car_names(tab) == ["Civic", "Truck"] and chosen(tab) == ["Truck"]
  expect figures(tab) == ["15.0 mpg", "23.3¢", "$140.00"] and tab.count(css("#question")) == 0
  expect figures_of(tab, "Civic") == ["30.0 mpg", "10.0¢", "$120.00"]
  expect cells(tab, 2).size == 4 and tab.count(css("#question")) == 0
}

test "removing a car asks first, and the last one can't be removed" {
  tab = open_civic_and_truck()
  choose(tab, "Truck")
  edit_cars(tab, "Remove Truck")
  expect tab.is_visible("That removes its 2 receipts and $140.00 of spending.")
  tab.click("Cancel")
  expect car_names(tab) == ["Civic", "Truck"]
  remove_car(tab, "Truck")
  expect chosen(tab) == ["Civic"] and not tab.is_visible(removed)
  tab.click("Edit cars")
  expect tab.is_disabled("Remove Civic")
}

test "there's no thirteenth car" {
  tab = open_cars(List.filled_by(11, i => car_of(u8(i), "Car {i}")))
  add_car(tab, "Twelfth")
  tab.click("Edit cars")
  expect car_names(tab).size == 12 and tab.is_disabled("Add a car (12 at most)")
}

test "Undo and Redo cover adding, renaming, removing and erasing" {
  tab = open_civic_and_truck()
  var versions: List<List<Car>> = [stored_cars(tab)]
  add_car(tab, "Van")
  versions.push(stored_cars(tab))
  rename_car(tab, "Truck", "Ford")
  versions.push(stored_cars(tab))
  remove_car(tab, "Civic")
  versions.push(stored_cars(tab))
  tab.click("Erase log")
  expect tab.has_text(css("dialog"), "This erases every car")
  tab.click("Erase")
  expect chosen(tab) == ["My car"] and car_names(tab).size == 1 and tab.is_disabled("Erase log")
  for version in reverse versions {
    tab.click("Undo last change")
    expect stored_cars(tab) == version and chosen(tab).size == 1
  }

  for version in versions[1..] {
    tab.click("Redo")
    expect stored_cars(tab) == version and chosen(tab).size == 1
  }
}

test "switching keeps what's typed, and the form names the car that gets it" {
  tab = open_civic_and_truck()
  enter(tab, "50900", "20", "70")
  tab.click("Save fill")
  expect tab.texts(css("#pump-car")) == ["For Civic"] and tab.count(css(".alert")) == 1
  choose(tab, "Truck")
  expect tab.texts(css("#pump-car")) == ["For Truck"] and tab.count(css(".alert")) == 0
  tab.click("Save fill")
  expect figures(tab) == ["15.0 mpg", "23.3¢", "$210.00"]
  expect figures_of(tab, "Civic")[2] == "$120.00"
}

test "a yes that closes one car's gap doesn't close another's" {
  fills = [full(0), after_gap(full(600))]
  tab = open_cars([car_of(0, "Civic", fills), car_of(1, "Truck", fills)])
  tab.type(role(:field, "Date"), "2025-01-01")
  enter(tab, "300", "10", "30")
  tab.click("This is the one fill that was missing")
  choose(tab, "Truck")
  tab.click("Save fill")
  expect cells(tab, 5) == ["Left out", "Left out", "Start"]
}

test "each tab keeps its own choice through a reload, and a new one starts with the latest" {
  first = open_civic_and_truck()
  second = open_tab("/")
  choose(first, "Truck")
  for tab in [first, second] { tab.reload() }
  expect chosen(first) == ["Truck"] and chosen(second) == ["Civic"]
  expect chosen(open_tab("/")) == ["Truck"]
}

test "if another tab takes my car away, no fill is saved until I choose again" {
  (mine, other) = (open_civic_and_truck(), open_tab("/"))
  if each(false, true) { remove_car(other, "Civic") } else { erase_log(other) }

  if each(false, true) { mine.reload() }
  left = stored_cars(mine)
  fill_up(mine, "51200", "10", "30")
  expect mine.is_visible(removed) and chosen(mine).is_empty() and stored_cars(mine) == left
  expect not other.is_visible(removed)
  choose(mine, left[0].name)
  mine.click("Save fill")
  expect not mine.is_visible(removed) and cells(other, 2)[0] == "51,200"
}

test "a tab that hasn't yet heard that its car was removed saves no fill" {
  tab = open_civic_and_truck()
  left = garage_of([car_of(1, "Truck")]).with_ids(uuid.nil)
  tab.store(:unsent, "fuel-log", json.encode(left), is_heard: false)
  fill_up(tab, "51200", "10", "30")
  expect tab.is_visible("That car has been removed in another tab.")
  expect stored_cars(tab) == left.cars
}

test "the keyboard can reach the cars after mine has gone" {
  (mine, other) = (open_civic_and_truck(), open_tab("/"))
  remove_car(other, "Civic")
  mine.focus("Edit cars")
  mine.press("shift+tab")
  mine.press("enter")
  expect chosen(mine) == ["Truck"]
}

test "a car isn't removed if another tab adds to it while I'm asked" {
  (mine, other) = (open_civic_and_truck(), open_tab("/"))
  edit_cars(mine, "Remove Civic")
  fill_up(other, "51200", "10", "30")
  mine.click("Remove")
  expect mine.has_text(css(".toast"), "changed in another tab") and figures(mine)[2] == "$150.00"
}

test "a damaged log isn't taken for a removed car" {
  tab = open_civic_and_truck()
  choose(tab, "Truck")
  tab.store(:unsent, "fuel-log", "damaged")
  expect chosen(tab) == ["Truck"]
  tab.reload()
  expect not tab.is_visible(removed)
  fill_up(tab, "1000", "10", "30")
  expect chosen(tab) == ["My car"] and figures(tab)[2] == "$30.00"
}

// Each has a question and a decline, as the sample's first car does.
fn troubled_cars(name: Str) -> List<Car> {
  List.filled_by(12, i => car_of(u8(i), "{name} {i.zero_pad(2)}", sample_log(day(730)).fills))
}

fn is_choice_in_sight(tab: BrowserTab) -> Bool {
  (inner, outer) =
    (tab.bounding_box(css("[aria-selected=true]")), tab.bounding_box(css(".car-tabs")))
  is_on_screen(inner) and outer.y <= inner.y and inner.y + inner.height <= outer.y + outer.height
}

test "on a phone, twelve cars leave the form on the first screen, and any can be chosen" {
  set_time_limit(240s)
  cars = troubled_cars(each("Car", "Grandmother's station wagon"))
  tab = open_on_phone(cars)
  expect is_on_screen(tab.bounding_box(role(:field, "Odometer")))
  expect tab.texts(role(:tab)) == cars.map(car => "{car.name} Question Decline") + ["All cars"]
  for car in cars {
    // The tabs may have just scrolled, and a quick tap in the same place counts as a double one.
    wait(1s)
    tab.tap(css("[role=tab]", showing: car.name))
    expect tab.texts(css("#pump-car")) == ["For {car.name}"] and is_choice_in_sight(tab)
  }

  expect is_on_screen(tab.bounding_box(role(:field, "Odometer")))
  expect not tab.overflows_horizontally(css("html, .car-tabs"))
}

test "on a phone, the chosen car is in sight after it's added, reloaded or removed" {
  set_time_limit(120s)
  tab = open_on_phone(List.filled_by(11, i => car_of(u8(i), "Grandmother's station wagon {i}")))
  add_car(tab, "Twelfth")
  expect chosen(tab) == ["Twelfth"] and is_choice_in_sight(tab)
  tab.reload()
  expect chosen(tab) == ["Twelfth"] and is_choice_in_sight(tab)
  remove_car(tab, "Twelfth")
  expect chosen(tab) == ["Grandmother's station wagon 0"] and is_choice_in_sight(tab)
}

test "on a phone, a finger scrolls the cars and not the page" {
  tab = open_on_phone(List.filled_by(12, i => car_of(u8(i), "Grandmother's station wagon {i}")))
  first = css("[role=tab]:first-child")
  (before, form) = (tab.bounding_box(first), tab.bounding_box(role(:field, "Odometer")))
  tab.finger_down(css(".car-tabs"), 100.0, 170.0)
  for y in [130.0, 70.0, 10.0] { tab.finger_move(css(".car-tabs"), 100.0, y) }
  tab.finger_up()
  expect tab.bounding_box(first).y < before.y - 100.0
  expect tab.bounding_box(role(:field, "Odometer")) == form
}
