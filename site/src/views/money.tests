import test_tabs { BrowserTab, css, role, wait }
import ../driver {
  choose, figures, fill_up_on, month_at, month_card, is_on_screen, open_on_phone, open_cars,
  open_with,
}
import ../rules/examples { after_gap, car_of, dated, full, partial, truck_fill }
import ../rules/fill { Fill, Paid }
import ../rules/garage { Car }

with test_tabs

test "every receipt is in its month and in its share" {
  tab = open_with([
    full(0, paid: 10),
    full(300, paid: 20, on_day: 40),
    after_gap(full(900, paid: 32, on_day: 370)),
    partial(1000, paid: 48, on_day: 371),
  ])
  expect tab.texts(css(".shares dd")) == ["$10.00", "$20.00", "$32.00", "$48.00", "$110.00"]
  expect tab.texts(css(".year-total")) == ["$100.00 in the 12 months to January 2026"]
  expect tab.texts(css(".months span")) == ["$20", "$80"]
  expect month_at(tab, 1) == "February 2025: $20.00 | 300 mi · 10.00 gal · 30.0 mpg"
  expect tab.attribute(css(".months li:first-child .bar"), "style") == "height: 25%;"
  tab.click("Earlier months")
  expect tab.texts(css(".year-total")) == ["$10.00 in the 12 months to January 2025"]
  expect tab.is_disabled("Earlier months")
}

test "free fuel can be charted" {
  expect open_with([full(0, paid: 0), full(300, paid: 0)]).texts(css(".months span")) == ["$0"]
}

test "a month's exact total can be read with the keyboard" {
  tab = open_with([full(0, paid: 10), full(300, paid: 20.45, on_day: 40), full(600, on_day: 370)])
  tab.focus("Earlier months")
  tab.press("tab")
  wait(1s)
  expect tab.is_visible("February 2025: $20.45")
}

fn civic() -> Car {
  car_of(0, "Civic", [
    Fill { ..dated(49_700, "2026-12-20"), amount: 9, paid: 27 },
    dated(50_000, "2026-12-31"),
    dated(50_300, "2027-01-08"),
    Fill { ..dated(50_580, "2027-01-31"), amount: 11, paid: 33 },
    dated(50_900, "2027-02-01"),
  ])
}

fn truck() -> Car {
  car_of(1, "Truck", [
    truck_fill(80_000, "2027-01-02"),
    truck_fill(80_300, "2027-01-20"),
    truck_fill(80_620, "2027-02-10"),
  ])
}

const civic_months: List<Text> = [
  "December 2026: $57.00 | 300 mi · 19.00 gal · No mpg",
  "January 2027: $63.00 | 580 mi · 21.00 gal · 27.6 mpg",
  "February 2027: $30.00 | 320 mi · 10.00 gal · 32.0 mpg",
]

fn last_three(tab: BrowserTab) -> List<Text> { List.filled_by(3, i => month_at(tab, 10 + i)) }

// With under a year of fills, the stop before the first bar is the picture of a stretch.
fn tab_to_chart(tab: BrowserTab) {
  tab.focus("Earlier stretch")
  tab.press("tab")
}

test "the keyboard reads each month's miles, gallons and mpg" {
  set_time_limit(120s)
  tab = open_cars([civic(), truck()])
  tab_to_chart(tab)
  var cards = List<Text>()
  for _ in 0..12 {
    tab.press("tab")
    wait(1s)
    cards.push(month_card(tab))
  }

  expect cards[9..] == civic_months and figures(tab)[0] == "29.3 mpg"
  tab.press(each("tab", "escape"))
  expect month_card(tab) == ""
}

test "pointing shows a month until the pointer leaves" {
  tab = open_cars([civic(), truck()])
  for i, expected in civic_months {
    tab.hover(css(".months li:nth-child({10 + i})"))
    expect month_card(tab) == expected
  }

  tab.hover(css(".year-total"))
  expect month_card(tab) == ""
}

test "All cars adds up each month, and says when its mpg leaves out a car" {
  tab = open_cars([civic(), truck()])
  choose(tab, "All cars")
  expect last_three(tab) == [
    "December 2026: $57.00 | 300 mi · 19.00 gal · No mpg",
    "January 2027: $203.00 | 880 mi · 61.00 gal · 27.6 mpg | The mpg leaves out a car that bought fuel.",
    "February 2027: $100.00 | 640 mi · 30.00 gal · 21.3 mpg",
  ]
}

test "a month's liters and Canadian dollars are converted" {
  tab = open_cars([civic(), truck()])
  tab.type("Paid in", "Canadian dollars")
  tab.type(role(:field, "Odometer"), "51200")
  tab.type(role(:field, "Date"), "2027-02-15")
  tab.type("Liters", "37.854")
  tab.type("Total paid", "60.00")
  tab.type("US$ per CAD", "0.73")
  tab.click("Save fill")
  expect month_at(tab, 12) == "February 2027: $73.80 | 620 mi · 20.00 gal · 31.0 mpg"
}

test "a corrected date moves a fill's miles to its new month, and Undo moves them back" {
  tab = open_cars([civic(), truck()])
  tab.click("Edit the fill at 50,900 mi")
  tab.type(role(:field, "Date"), "2027-01-31")
  tab.click("Save changes")
  expect month_at(tab, 12) == "January 2027: $93.00 | 900 mi · 31.00 gal · 29.0 mpg"
  tab.click("Undo last change")
  expect last_three(tab) == civic_months
}

test "a month is in question until the question is answered" {
  set_time_limit(120s)
  tab = open_cars([civic(), truck()])
  fill_up_on(tab, 51_500, "2027-02-20")
  for doubt in [", in question", ""] {
    expect last_three(tab)
      == civic_months[..2] + ["February 2027: $60.00 | 920 mi · 20.00 gal · 46.0 mpg{doubt}"]
    choose(tab, "All cars")
    expect month_at(tab, 12) == "February 2027: $130.00 | 1,240 mi · 40.00 gal · 31.0 mpg{doubt}"
    choose(tab, "Civic")
    if doubt != "" { tab.click("No, that's right") }
  }
}

test "a lost receipt takes away its month's mpg, and All cars goes by the other car" {
  tab = open_cars([civic(), truck()])
  fill_up_on(tab, 51_500, "2027-02-20")
  tab.click("Yes, it's lost")
  expect month_at(tab, 12) == "February 2027: $60.00 | 920 mi · 20.00 gal · No mpg"
  choose(tab, "All cars")
  expect month_at(tab, 12)
    == "February 2027: $130.00 | 1,240 mi · 40.00 gal · 16.0 mpg | The mpg leaves out a car that bought fuel."
}

test "a question about a car that's left out isn't one about the others' mpg" {
  van = car_of(2, "Van", [dated(0, "2027-01-02"), dated(900, "2027-01-09")])
  tab = open_cars([civic(), truck(), van])
  choose(tab, "All cars")
  expect month_at(tab, 11)
    == "January 2027: $263.00 | 1,780 mi · 81.00 gal · 27.6 mpg | The mpg leaves out 2 cars that bought fuel."
}

test "a month's last reading before it may be months back, or off the chart" {
  fills = [dated(10_000, "2026-01-20"), dated(10_300, "2026-02-10"), dated(10_550, "2027-01-05")]
  tab = open_cars([civic(), truck(), car_of(2, "Van", fills)])
  choose(tab, "Van")
  expect month_at(tab, 1) == "February 2026: $30.00 | 300 mi · 10.00 gal · 30.0 mpg"
  expect month_at(tab, 2) == "March 2026: $0.00 | 0 mi · 0.00 gal · No mpg"
  expect month_at(tab, 12) == "January 2027: $30.00 | 250 mi · 10.00 gal · 25.0 mpg"
  tab.click("Earlier months")
  expect month_at(tab, 12) == "January 2026: $30.00 | 0 mi · 10.00 gal · No mpg"
}

test "on a phone, a tap shows all of a month's figures" {
  tab = open_on_phone([
    car_of(0, "Civic", [
      full(0),
      full(300),
      full(600),
      full(9600, on_day: 31),
      full(27_600, on_day: 365),
    ]),
    car_of(1, "Truck", [full(0, on_day: 31), partial(300, on_day: 365)]),
  ])
  tab.tap("All cars")
  rest = "mpg, in question | The mpg leaves out a car that bought fuel."
  for (bar, expected) in [
    (1, "February 2025: $60.00 | 9,000 mi · 20.00 gal · 900.0 {rest}"),
    (12, "January 2026: $45.00 | 18,300 mi · 15.00 gal · 1,800.0 {rest}"),
    (12, "January 2026: $45.00 | 18,300 mi · 15.00 gal · 1,800.0 {rest}"),
  ] {
    tab.tap(css(".months li:nth-child({bar})"))
    wait(1s)
    expect month_card(tab) == expected
    expect is_on_screen(tab.bounding_box(css("#month-figures")))
    expect not tab.overflows_horizontally(css("#month-card, #month-figures"))
  }

  tab.tap(css(".year-total"))
  expect month_card(tab) == ""
}

test "a month shows when Tab has to scroll to it, and goes when it's scrolled away" {
  tab = open_cars([civic(), truck()])
  tab.resize(390, 800)
  tab_to_chart(tab)
  expect not is_on_screen(tab.bounding_box(css(".months")))
  tab.press("tab")
  wait(1s)
  expect month_card(tab) == "March 2026: $0.00 | 0 mi · 0.00 gal · No mpg"
  tab.scroll_by(css(".year-total"), 0.0, -900.0)
  wait(1s)
  expect month_card(tab) == ""
}

test "no two labels touch, and none is shortened or runs into the heading" {
  set_time_limit(120s)
  paid = each(888, 1150, 88_888)
  tab = open_on_phone([
    car_of(0, "Civic", List.filled_by(12, i => {
      full(300 * i, paid: Paid(Money(paid + i)), on_day: 31 * i)
    })),
  ])

  expect tab.texts(css(".months span")) == List.filled_by(12, i => "${(paid + i).with_commas()}")
  for width in [340, 390, 600, 768, 960, 1280] {
    tab.resize(width, 800)
    labels = tab.bounding_boxes(css(".months span"))
    for i in 1..12 {
      expect labels[i - 1].x + labels[i - 1].width + 1 < labels[i].x
    }

    heading = tab.bounding_box(css(".year-total"))
    expect labels.all(label => label.y > heading.y + heading.height)
  }
}
