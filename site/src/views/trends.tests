import test_tabs { BrowserTab, css, role }
import ../driver { enter, figures, open_with }
import ../rules/examples { after_gap, full, partial }

with test_tabs

// Over 50 days, the stretches make 30 mpg, 27 mpg, a gap, and 34 mpg.
fn four_stretches() -> BrowserTab {
  open_with([
    full(0),
    full(300, on_day: 10),
    full(570, paid: 32.40, on_day: 20),
    after_gap(full(1200, on_day: 40)),
    partial(1300, 4, 14, on_day: 45),
    full(1540, 6, 23.40, on_day: 50),
  ])
}

fn drawn(tab: BrowserTab, selector: Str, name: Str) -> List<Text> {
  List.filled_by(
    tab.count(css(selector)),
    i => tab.attribute(css("{selector}:nth-of-type({i + 1})"), name) else "",
  )
}

test "each point is at its date and its figure, and the line breaks at a gap" {
  tab = four_stretches()
  expect tab.texts(css(".economy .value-tick")) == ["26", "28", "30", "32", "34", "36"]
  expect drawn(tab, ".economy circle", "cx") == ["20%", "40%", "100%"]
  expect drawn(tab, ".economy circle", "cy") == ["60%", "90%", "20%"]
  expect drawn(tab, ".economy .now line", "y1") == ["60%"]
  expect drawn(tab, ".economy .now line", "y2") == ["90%"]
  expect drawn(tab, ".economy rect", "x") == ["40%"]
    and drawn(tab, ".economy rect", "width") == ["40%"]

  // The costs are 10, 12 and 11 cents.
  expect tab.texts(css(".cost .value-tick")) == ["9¢", "10¢", "11¢", "12¢", "13¢"]
  expect drawn(tab, ".cost circle", "cy") == ["75%", "25%", "50%"]
  expect tab.texts(css(".cost .date-tick")) == ["Jan 1", "Jan 12", "Jan 23", "Feb 3", "Feb 14"]
}

test "the latest stretch is drawn with its fills and its sums" {
  tab = four_stretches()
  expect tab.texts(css(".stretch h3")) == ["Feb 10 to Feb 20, 2025"]
  expect tab.texts(css(".leg")) == ["100 mi", "240 mi"]
  expect tab.texts(css(".stop small")) == ["Start", "+4.00 gal", "+6.00 gal"]
  expect tab.texts(css(".sums p"))
    == ["340 mi ÷ 10.00 gal = 34.0 mpg", "$37.40 ÷ 340 mi = 11.0¢ a mile"]
}

test "pointing shows a stretch for a moment, and a click keeps it" {
  tab = four_stretches()
  plot = css(".economy svg")
  x = tab.bounding_box(plot).width * 0.22
  tab.point_at(plot, x, 30.0)
  expect tab.texts(css(".reading")) == ["30.0", "10.0¢"]
  tab.hover(css("h1"))
  expect tab.texts(css(".reading")) == ["34.0", "11.0¢"]
  tab.point_at(plot, x, 30.0)
  tab.pointer_down()
  tab.pointer_up()
  tab.click("Later stretch")
  expect tab.texts(css(".reading")) == ["27.0", "12.0¢"]
}

test "a gap can be taken back, or closed by its receipt" {
  tab = four_stretches()
  tab.click("Earlier stretch")
  expect tab.texts(css(".sums p"))
    == ["A fill is missing, so there's no mpg. The $30.00 still counts as spent."]
  tab.click("Nothing is missing")
  expect tab.texts(css(".reading")) == ["63.0?", "4.8¢?"]
  expect drawn(tab, ".economy circle", "cy") == ["60%", "90%", "0%", "20%"]
  tab.click("Undo")
  tab.click("I found the receipt")
  tab.type(role(:field, "Date"), "2025-01-30")
  enter(tab, "880", "10", "30")
  tab.click("Add fill")
  expect figures(tab) == ["30.8 mpg", "10.4¢", "$189.80"] and tab.count(css(".chart rect")) == 0
}

test "the period picks the stretches, and last year's line comes from beyond it" {
  // There's a fill every 20 days. The first ten stretches make 34 mpg, and the rest 27.
  tab = open_with(List.filled_by(26, i => full(270 * i + 70 * min(i, 10), on_day: 20 * i)))
  expect tab.count(css(".economy circle")) == 19
  tab.click("All")
  expect tab.count(css(".economy circle")) == 25
  tab.click("90 days")
  expect drawn(tab, ".economy circle", "cy") == List.filled(5, "90%")
  expect drawn(tab, ".economy .past line", "y2") == List.filled(4, "20%")
}

test "a new fill's stretch takes the place of the picked one, with its liters and its note" {
  tab = four_stretches()
  tab.click("Earlier stretch")
  tab.type(role(:field, "Date"), "2025-03-01")
  enter(tab, "1857", "40", "45")
  tab.click("L")
  tab.type("Note", "Banff")
  tab.click("Save fill")
  expect tab.texts(css(".stop small")) == ["Start", "+10.57 gal", "(40.00 L)"]
  expect tab.texts(css(".stretch q")) == ["Banff"]
}

test "closing one gap, in either way, leaves those before and after it" {
  is_found = each(false, true)
  later = [full(600), partial(700), full(900, 5), full(1500)]
  tab = open_with([full(0)] + later.map(after_gap))
  tab.click("Earlier stretch")
  if is_found {
    tab.click("I found the receipt")
    tab.type(role(:field, "Date"), "2025-01-01")
    enter(tab, "800", "2", "6")
    tab.click("Partial fill")
    tab.click("Add fill")
  } else {
    tab.click("Nothing is missing")
  }

  expect tab.texts(css(".basis"))[0] == "300 mi on {if is_found { 12 } else { 10 }}.00 gal"
}

test "last year's line leaves out a stretch that's in question" {
  // Last year's stretches make 30, 30 and 60 mpg, and this year's 27, 30 and 27.
  stops = [(0, 0), (300, 10), (600, 20), (1200, 30), (1470, 375), (1770, 385), (2040, 395)]
  tab = open_with(stops.map(((odometer, day)) => full(odometer, on_day: day)))
  tab.click("90 days")
  thirty = drawn(tab, ".economy circle", "cy")[1]
  expect drawn(tab, ".economy .past line", "y1") == [thirty, thirty]
}

test "90 days are the latest stretch's and the 89 before it" {
  tab = open_with([full(0), full(300, on_day: 10), full(600, on_day: 11), full(900, on_day: 100)])
  tab.click("90 days")
  expect tab.count(css(".economy circle")) == 2
}
