// Importing a file: which car gets its rows, and what the page asks about that.
import test_tabs { BrowserTab, css, open_tab }
import uuid
import ../driver {
  add_car, car_names, cells, choose, delete_fill, erase_log, export, figures, figures_of,
  fill_truck_on, fill_up_on, import_text, move_fill, open_cars, open_civic_and_truck, open_with,
  remove_car, rename_car, stored_cars,
}
import ../rules/backup
import ../rules/examples { after_gap, car_of, full, garage_of, headings, january, january_and_gap }
import ../rules/garage { Car, Name }

with test_tabs

const stray_sheet = "{headings}\n2027-01-25,50960,20,gallons,70,true"

fn fill_counts(tab: BrowserTab) -> List<Size> { stored_cars(tab).map(car => car.log.fills.size) }

test "a backup restores each receipt and each gap to its own car" {
  tab = open_civic_and_truck()
  tab.click("I missed a fill before this one")
  fill_up_on(tab, 51_280, "2027-02-05")
  delete_fill(tab, 51_280)
  choose(tab, "Truck")
  fill_truck_on(tab, 50_900, "2027-02-06")
  expect cells(tab, 5)[0] == "15.0 mpg"
  file = export(tab)
  erase_log(tab)
  import_text(tab, file)
  expect car_names(tab) == ["Civic", "Truck"] and tab.count(css("dialog, .alert")) == 0
  fill_up_on(tab, 51_280, "2027-02-05")
  expect cells(tab, 5)[0] == "Left out"
  expect figures_of(tab, "All cars") == ["21.4 mpg", "15.3¢", "$360.00"]
}

test "an earlier backup leaves a moved receipt where it is, and finds a renamed car" {
  tab = open_civic_and_truck()
  fill_truck_on(tab, 50_960, "2027-01-25")
  file = export(tab)
  move_fill(tab, 50_960, "Truck")
  rename_car(tab, "Truck", "Ford")
  delete_fill(tab, 50_300)
  import_text(tab, file)
  expect tab.is_visible("Imported 1 fill. Skipped 6 that you already have.")
  expect tab.count(css("dialog")) == 0 and car_names(tab) == ["Civic", "Ford"]
  expect fill_counts(tab) == [4, 3] and figures_of(tab, "All cars")[2] == "$330.00"
}

test "a file that names no cars asks which it's for" {
  (answer, counts) = each(("Civic", [5, 2]), ("Truck", [4, 3]), ("Cancel", [4, 2]))
  tab = open_civic_and_truck()
  import_text(tab, stray_sheet)
  expect tab.is_visible("Which car is this file for?")
  tab.click(css("dialog button", text: answer))
  expect fill_counts(tab) == counts and tab.count(css("dialog")) == 0
}

test "one empty car keeps its name when a file names none" {
  tab = open_tab("/")
  rename_car(tab, "My car", "Civic")
  import_text(tab, stray_sheet)
  expect car_names(tab) == ["Civic"] and figures(tab)[2] == "$70.00"
}

test "if one car's rows don't fit, no car is imported or made" {
  tab = open_civic_and_truck()
  sheet = "{headings},car\n2027-01-03,10000,10,gallons,30,true,Van\n"
  import_text(tab, sheet + "2027-01-20,50450,10,gallons,30,true,civic")
  expect tab.has_text(css(".toast"), "Nothing was imported. The rows for Civic don't fit.")
  expect car_names(tab) == ["Civic", "Truck"] and fill_counts(tab) == [4, 2]
  import_text(tab, sheet + "2027-01-12,50450,10,gallons,30,true,civic")
  expect car_names(tab) == ["Civic", "Truck", "Van"] and fill_counts(tab) == [5, 2, 1]
  expect figures_of(tab, "Van") == ["Not yet", "Not yet", "$30.00"]
  expect figures_of(tab, "All cars")[2] == "$320.00"
  tab.click("Undo last change")
  expect fill_counts(tab) == [4, 2]
}

test "nothing is imported if two of the file's cars would go to one" {
  tab = open_civic_and_truck()
  file = export(tab)
  remove_car(tab, "Truck")
  rename_car(tab, "Civic", "Truck")
  import_text(tab, file)
  expect tab.has_text(css(".toasts"), "The file's Civic and Truck would both go to your Truck.")
  expect fill_counts(tab) == [4]
}

test "nothing is imported if there would be more than twelve cars" {
  tab = open_tab("/")
  rows = List.filled_by(13, i => "2027-01-03,10000,10,gallons,30,true,Car {i + 1}")
  import_text(tab, "{headings},car\n{rows.join("\n")}")
  expect tab.has_text(css(".toast"), "There's no room for Car 13.") and car_names(tab) == ["My car"]
  import_text(tab, "{headings},car\n{rows[..12].join("\n")}")
  expect fill_counts(tab) == List.filled(12, 1)
  expect Set.of(stored_cars(tab).map(car => car.log.fills[0].id)).size == 12
}

test "two devices' first cars aren't taken for one, and an imported car is known again" {
  (laptop, phone) = (open_with(january(2027)), open_tab("/", browser: "phone"))
  rename_car(laptop, "My car", "Civic")
  fill_truck_on(phone, 50_300, "2027-01-02")
  import_text(phone, export(laptop))
  expect car_names(phone) == ["My car", "Civic"]
  rename_car(phone, "Civic", "Honda")
  fill_up_on(laptop, 51_200, "2027-01-29")
  import_text(phone, export(laptop))
  expect car_names(phone) == ["My car", "Honda"] and fill_counts(phone) == [1, 5]
}

test "a removed car doesn't come back if its receipts have all been moved" {
  tab = open_cars([car_of(0, "Civic", [full(0)]), car_of(1, "Truck", [full(300)])])
  file = export(tab)
  choose(tab, "Truck")
  move_fill(tab, 300, "Civic")
  remove_car(tab, "Truck")
  import_text(tab, file)
  expect car_names(tab) == ["Civic"] and fill_counts(tab) == [2]
}

test "the gap before a moved receipt is asked about in its old car, and marked only there" {
  tab = open_cars([
    car_of(0, "Truck", [full(0, 20)]),
    car_of(1, "Civic", [full(0), after_gap(full(300)), full(600)]),
  ])
  file = export(tab)
  choose(tab, "Civic")
  tab.click("Earlier stretch")
  tab.click("Nothing is missing")
  move_fill(tab, 300, "Truck")
  choose(tab, "Truck")
  import_text(tab, file)
  expect tab.is_visible("Is a fill still missing from Civic?")
  tab.click("A fill is missing")
  expect tab.count(css("dialog")) == 0 and cells(tab, 5) == ["30.0 mpg", "Start"]
  choose(tab, "Civic")
  expect cells(tab, 5) == ["Left out", "Start"]
}

test "a sheet's receipt that has been moved to another car is asked about" {
  (answer, counts, spent) = each(("Skip", [4, 3], "$330.00"), ("Import anyway", [5, 3], "$400.00"))
  tab = open_civic_and_truck()
  import_text(tab, stray_sheet)
  tab.click(css("dialog button", text: "Civic"))
  move_fill(tab, 50_960, "Truck")
  import_text(tab, stray_sheet)
  tab.click(css("dialog button", text: "Civic"))
  expect tab.has_text(css("dialog"), "50,960 mi on Jan 25, 2027, which Truck has at 50,960 mi.")
  tab.click(answer)
  expect fill_counts(tab) == counts and figures_of(tab, "All cars")[2] == spent
}

test "an export from before there were cars doesn't bring a moved receipt back" {
  tab = open_civic_and_truck()
  fill_truck_on(tab, 50_960, "2027-01-25")

  // That had neither of the last two columns.
  lines = export(tab).lines()[..6].map(line => line.cut_last(',').0.cut_last(',').0)
  move_fill(tab, 50_960, "Truck")
  import_text(tab, lines.join("\n"))

  // Asking about the layout moves this test to Chromium, where reading a file takes time.
  tab.resize(340, 700)
  expect not tab.overflows_horizontally(css("dialog"))
  tab.click(css("dialog button", text: "Civic"))
  expect tab.is_visible("Imported 0 fills. Skipped 5 that you already have.")
  expect tab.count(css("dialog")) == 0 and fill_counts(tab) == [4, 3]
}

// Another device, whose own "My car" has two fills at 15 mpg.
fn open_other_device() -> BrowserTab {
  tab = open_tab("/", browser: "phone")
  fill_truck_on(tab, 80_000, "2026-06-01")
  fill_truck_on(tab, 80_300, "2026-06-10")
  tab
}

test "another device's My car isn't joined with mine unasked, and can be a car of its own" {
  (file, tab) = (export(open_with(january(2026))), open_other_device())
  before = stored_cars(tab)
  import_text(tab, file)
  expect tab.is_visible("Is this the same car?")
  if each(true, false) { tab.click("Cancel") } else { tab.press("escape") }
  expect stored_cars(tab) == before and tab.count(css("dialog")) == 0

  import_text(tab, file)
  tab.click("No, it's a different car")
  expect figures_of(tab, "My car 2") == ["30.0 mpg", "10.0¢", "$120.00"]
  expect figures_of(tab, "All cars") == ["24.0 mpg", "13.3¢", "$260.00"]
  tab.click(css("[role=tab]", text: "My car"))
  expect figures(tab) == ["15.0 mpg", "23.3¢", "$140.00"]
  import_text(tab, file)
  expect tab.is_visible("Imported 0 fills. Skipped 4 that you already have.")
  expect tab.count(css("dialog")) == 0 and car_names(tab) == ["My car", "My car 2"]
}

test "a different car's waiting gap goes with it, and doesn't reach mine" {
  (laptop, tab) = (open_with(january_and_gap(2026)), open_other_device())
  delete_fill(laptop, 51_280)
  import_text(tab, export(laptop))
  tab.click("No, it's a different car")
  fill_truck_on(tab, 80_600, "2026-06-20")
  expect cells(tab, 5) == ["15.0 mpg", "15.0 mpg", "Start"]
  expect figures(tab) == ["15.0 mpg", "23.3¢", "$210.00"]
  choose(tab, "My car 2")
  fill_up_on(tab, 51_280, "2026-02-05")
  expect cells(tab, 5) == ["Left out", "30.0 mpg", "30.0 mpg", "30.0 mpg", "Start"]
  expect figures(tab) == ["30.0 mpg", "10.0¢", "$150.00"]
}

test "another device's My car is joined with mine if I say that it's the same car" {
  (file, tab) = (export(open_with(january(2026))), open_tab("/", browser: "phone"))
  fill_up_on(tab, 51_200, "2026-01-29")
  import_text(tab, file)
  tab.click("Yes, it's the same car")
  expect fill_counts(tab) == [5] and figures(tab) == ["30.0 mpg", "10.0¢", "$150.00"]
  import_text(tab, file)
  expect tab.is_visible("Imported 0 fills. Skipped 4 that you already have.")
  expect tab.count(css("dialog")) == 0
}

// What there is to say that my car is the file's, besides its name.
type Evidence = nothing | receipt_in_another_car | shared_receipt | exported_from_it | mine_is_empty

test "the page asks just when the name that every car starts with is all that joins two" {
  (evidence, is_export) = (each(Evidence.all), each(true, false))
  name: Name = each("My car", "MY CAR", "Civic")
  theirs = garage_of([car_of(0, name, [full(0, 9), full(300, 9)])]).with_ids(uuid.max_value)
  (origin, own) = (theirs.cars[0], full(900))
  cars = match evidence {
    :nothing => [car_of(0, name, [own]), car_of(1, "Van")]
    :receipt_in_another_car => [car_of(0, name, [own]), car_of(1, "Van", origin.log.fills[..1])]
    :shared_receipt => [car_of(0, name, [origin.log.fills[0], own]), car_of(1, "Van")]
    :exported_from_it => [
      Car { ..car_of(0, name, [own]), backup_id: origin.backup_id },
      car_of(1, "Van"),
    ]
    :mine_is_empty => [car_of(0, name), car_of(1, "Van")]
  }

  tab = open_cars(cars)
  sheet = "{headings},car\n2025-01-01,300,9,gallons,31,true,{name}"
  import_text(tab, if is_export { backup.to_csv(theirs) } else { sheet })
  asks = is_export and name != "Civic" and evidence is :nothing | :receipt_in_another_car
  expect tab.is_visible("Is this the same car?") == asks
  expect stored_cars(tab)[0].log.fills.any(fill => fill.odometer == 300) == not asks
}

test "a different car isn't a thirteenth, and its question fits a phone" {
  file = export(open_with(january(2026)))
  others = List.filled_by(11, i => car_of(u8(i + 1), "Car {i}"))
  tab = open_cars([car_of(0, "My car", [full(0)])] + others)
  tab.resize(340, 700)
  import_text(tab, file)
  expect not tab.overflows_horizontally(css("dialog"))
  tab.click("No, it's a different car")
  expect tab.has_text(css(".toasts"), "Nothing was imported. There's no room for My car 2.")
  expect fill_counts(tab) == [1] + List.filled(11, 0)
}

test "a sheet's car goes to the car that was made from it, unless another now has its name" {
  rows = january(2026).map(fill => "{fill.date},{fill.odometer},10,gallons,30,true,Civic")
  tab = open_tab("/")
  import_text(tab, "{headings},car\n{rows[..2].join("\n")}")
  rename_car(tab, "Civic", "Honda")
  tab.reload()
  import_text(tab, "{headings},car\n{rows[..3].join("\n")}")
  expect tab.count(css("dialog")) == 0
  expect tab.is_visible("Imported 1 fill. Skipped 2 that you already have.")
  expect car_names(tab) == ["Honda"] and figures(tab) == ["30.0 mpg", "10.0¢", "$90.00"]

  add_car(tab, "Civic")
  import_text(tab, "{headings},car\n2026-02-01,10000,10,gallons,30,true,Civic")
  expect figures_of(tab, "Civic")[2] == "$30.00" and figures_of(tab, "Honda")[2] == "$90.00"
}
