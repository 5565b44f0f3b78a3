import test_tabs { BrowserTab, css, open_tab, role }
import ../driver {
  choose, enter, figures, figures_of, month_at, open_cars, open_civic_and_truck, remove_car,
}
import ../rules/examples { after_gap, car_of, full }

with test_tabs

fn lines(tab: BrowserTab) -> List<Text> {
  tab.texts(css("tbody tr > *")).chunks(4).map(cells => cells.join(" | "))
}

test "the totals come from all the miles, fuel and cost, and Undo brings a car back to them" {
  tab = open_civic_and_truck()
  for _ in 0..2 {
    expect figures_of(tab, "All cars") == ["24.0 mpg", "13.3¢", "$260.00"]
    expect lines(tab)
      == ["Civic | 30.0 mpg | 10.0¢ | $120.00", "Truck | 15.0 mpg | 23.3¢ | $140.00"]
    expect tab.texts(css(".months span")) == ["$260"]
    expect month_at(tab, 12) == "January 2027: $260.00 | 1,200 mi · 80.00 gal · No mpg"
    remove_car(tab, "Truck")
    expect not tab.is_visible("All cars")
    tab.click("Undo")
  }
}

test "a car with no measured stretch still counts as spent, and one in question says so" {
  tab = open_cars([
    car_of(0, "Civic", [full(0), full(900)]),
    car_of(1, "Truck", [full(0), after_gap(full(600, paid: 41))]),
    car_of(2, "Van"),
  ])
  expect figures_of(tab, "All cars") == ["90.0 mpg", "3.3¢", "$131.00"]
  expect tab.texts(css(".basis"))[0] == "900 mi on 10.00 gal, with 1 stretch in question"
  expect lines(tab) == [
    "Civic 1 stretch in question | 90.0 mpg | 3.3¢ | $60.00",
    "Truck | Not yet | Not yet | $71.00",
    "Van | Not yet | Not yet | $0.00",
  ]
}

test "cars with no receipts have no totals yet" {
  tab = open_cars([car_of(0, "Civic"), car_of(1, "Van")])
  expect figures_of(tab, "All cars") == ["Not yet", "Not yet", "$0.00"]
}

test "the chart has every car's months, whichever car's are the earliest or the latest" {
  tab = open_cars([
    car_of(0, "Civic", [full(0, on_day: 40), full(300, paid: 31, on_day: 370)]),
    car_of(1, "Truck", [full(0, paid: 70), full(300, paid: 50, on_day: 45), full(600, on_day: 70)]),
  ])
  choose(tab, "All cars")
  expect tab.texts(css(".year-total")) == ["$141.00 in the 12 months to January 2026"]
  expect tab.texts(css(".months span")) == ["$80", "$30", "$31"]
  tab.click("Earlier months")
  expect tab.texts(css(".months span")) == ["$70"]
}

test "a look at all the cars keeps what's typed" {
  tab = open_civic_and_truck()
  enter(tab, "51200", "10", "30")
  choose(tab, "All cars")
  expect not tab.is_visible("Save fill")
  choose(tab, "Civic")
  tab.click("Save fill")
  expect figures(tab)[2] == "$150.00"
}

test "the sample's tabs say which car has a question or a decline, and its choice isn't kept" {
  tab = open_tab("/")
  tab.click("Explore a sample log")
  expect tab.texts(role(:tab)) == ["Hatchback Question Decline", "Pickup", "All cars"]
  tab.click("Yes, it's lost")
  choose(tab, "Pickup")
  expect tab.texts(role(:tab))[0] == "Hatchback Decline" and tab.is_visible("16 receipts")
  if each(false, true) { tab.reload() } else { tab.click("Back to my log") }
  expect tab.texts(css("[aria-selected=true]")) == ["My car"] and tab.count(css(".alert")) == 0
}

test "twelve cars with the longest names fit a small phone, and each is easy to press" {
  tab = open_cars(List.filled_by(12, i => {
    car_of(u8(i), "W".repeat(28) + i.zero_pad(2), [full(0), full(900)])
  }))

  tab.resize(340, 700)
  expect not tab.overflows_horizontally(css("html"))
  expect tab.bounding_box("All cars").height >= 44
  choose(tab, "All cars")
  expect not tab.overflows_horizontally(css("html")) and lines(tab).size == 12
}
