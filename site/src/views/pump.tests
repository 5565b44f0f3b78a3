import test_tabs { BrowserTab, css, open_tab, role, wait }
import ../driver { cells, days_from_today, enter, figures, fill_up, open_with }
import ../rules/examples { after_gap, dated, full, partial }

with test_tabs

fn shown(tab: BrowserTab) -> List<Text> { tab.texts(css(".display p")) }

test "the README's two fills give a first mpg" {
  tab = open_tab("/")
  fill_up(tab, "50000", "10", "30")
  fill_up(tab, "50300", "10", "30")
  expect tab.is_visible("Saved. That stretch made 30.0 mpg.")
  expect figures(tab) == ["30.0 mpg", "10.0¢", "$60.00"]
}

test "a partial fill is carried to the next full tank, and the log outlasts a reload" {
  tab = open_tab("/")
  fill_up(tab, "1000", "14", "50")
  expect shown(tab) == ["--.- mpg", "Measuring starts from this full tank."]
  tab.click("Partial fill")
  fill_up(tab, "1200", "4", "13")
  expect shown(tab) == ["--.- mpg", "4.00 gal carried to the next full tank."]
  expect figures(tab) == ["Not yet", "Not yet", "$63.00"]

  enter(tab, "1,390", "9", "32")
  expect shown(tab) == ["30.0 mpg", "390 mi · 13.00 gal · 11.5¢ a mile"]
  expect figures(tab)[2] == "$63.00"
  tab.click("Save fill")
  expect tab.is_visible("Saved. That stretch made 30.0 mpg.")
  tab.reload()
  expect figures(tab) == ["30.0 mpg", "11.5¢", "$95.00"]
  expect tab.texts(css(".basis")) == ["390 mi on 13.00 gal", "$45.00 for those miles", "3 receipts"]
}

test "liters and Canadian dollars are converted, and the next fill is at home again" {
  tab = open_tab("/")
  fill_up(tab, "1000", "10", "30")
  tab.type("Paid in", "Canadian dollars")
  tab.type(role(:field, "Odometer"), "1317")
  tab.type("Price per liter", "1.5")
  tab.type("Liters", "40")
  tab.type("US$ per CAD", "0.73")
  expect tab.value("Total paid") == "60.00"
  tab.click("Save fill")
  expect figures(tab) == ["30.0 mpg", "13.8¢", "$73.80"]
  fill_up(tab, "1617", "10", "30")
  expect figures(tab) == ["30.0 mpg", "12.0¢", "$103.80"]
}

test "pounds and euros are converted, each at its own rate" {
  tab = open_with([dated(50_000, "2026-01-01")])
  for (odometer, date, liters, total, currency, code, rate) in [
    ("50300", "2026-01-08", "40", "60", "British pounds", "GBP", "1.25"),
    ("50600", "2026-01-15", "35", "59.99", "Euros", "EUR", "1.085"),
  ] {
    tab.type("Paid in", currency)
    tab.type(role(:field, "Odometer"), odometer)
    tab.type(role(:field, "Date"), date)
    tab.type("Liters", liters)
    tab.type("Total paid", total)
    tab.type("US$ per {code}", rate)
    tab.click("Save fill")
  }

  expect cells(tab, 4) == ["$65.09 €59.99", "$75.00 £60.00", "$30.00"]
  expect cells(tab, 5) == ["32.4 mpg", "28.4 mpg", "Start"]
  expect figures(tab) == ["30.3 mpg", "23.3¢", "$170.09"]
}

test "a fill after a missed one counts toward spending alone" {
  tab = open_tab("/")
  fill_up(tab, "1000", "10", "30")
  tab.click("I missed a fill before this one")
  fill_up(tab, "1600", "10", "31")
  expect shown(tab) == ["--.- mpg", "A fill is missing, so there's no mpg."]
  fill_up(tab, "1920", "10", "32")
  expect figures(tab) == ["32.0 mpg", "10.0¢", "$93.00"]
}

test "a receipt can't be entered twice, and a refusal keeps what was typed" {
  tab = open_tab("/")
  enter(tab, "1000", "10", "30")
  tab.double_click("Save fill")
  fill_up(tab, "1000", "10", "30")
  expect tab.has_text(css(".alert"), "You already have a fill at 1,000 mi")
  expect figures(tab)[2] == "$30.00" and tab.value(role(:field, "Odometer")) == "1000"
  tab.type(role(:field, "Odometer"), "1300")
  expect tab.count(css(".alert")) == 0
}

test "a blank, a zero or a word isn't saved" {
  tab = open_tab("/")
  fill_up(tab, "1000", "10", "30")
  for (odometer, gallons, total) in [
    ("", "9", "9"), ("1300", "0", "9"), ("1300", "9", "-9"), ("far", "9", "9"),
  ] {
    fill_up(tab, odometer, gallons, total)
    expect figures(tab)[2] == "$30.00"
  }
}

test "a fill that's dated far in the future isn't saved" {
  tab = open_tab("/")
  fill_up(tab, "1000", "10", "30")
  tab.type(role(:field, "Date"), "2999-01-01")
  fill_up(tab, "1300", "10", "30")
  expect figures(tab)[2] == "$30.00"
}

test "a fill that's dated tomorrow isn't saved" {
  tab = open_with([full(0)])
  tab.type(role(:field, "Date"), "{days_from_today(tab, 1)}")
  fill_up(tab, "300", "10", "30")
  expect figures(tab)[2] == "$30.00"
}

test "a page that's left open offers the new day, unless another was chosen" {
  tab = open_tab("/")
  yesterday = tab.value(role(:field, "Date"))
  wait(24h)
  expect tab.value(role(:field, "Date")) > yesterday
  tab.type(role(:field, "Date"), "2020-05-05")
  wait(24h)
  expect tab.value(role(:field, "Date")) == "2020-05-05"
}

test "two tabs that are filled in together keep each receipt once" {
  (first, second) = (open_tab("/"), open_tab("/"))
  enter(first, "1000", "10", "30")
  enter(second, "1000", "10", "30")
  first.click("Save fill")
  second.click("Save fill")
  fill_up(second, "1300", "10", "33")
  expect figures(first) == ["30.0 mpg", "11.0¢", "$63.00"] and figures(second) == figures(first)
}

test "a receipt that's entered in a gap closes it only if the driver says so" {
  is_the_one = each(false, true)
  tab = open_with([full(0), after_gap(full(600))])
  tab.type(role(:field, "Date"), "2025-01-01")
  enter(tab, "300", "10", "30")
  if is_the_one { tab.click("This is the one fill that was missing") }
  expect shown(tab)[0] == if is_the_one { "30.0 mpg" } else { "--.- mpg" }
  tab.click("Save fill")
  expected = if is_the_one { "30.0 mpg" } else { "Left out" }
  expect cells(tab, 5) == [expected, expected, "Start"]
}

test "the emptied form isn't marked as a mistake" {
  tab = open_tab("/")
  tab.click("Save fill")
  expect tab.count(css("input:user-invalid")) == 3
  fill_up(tab, "1000", "10", "30")
  expect tab.count(css("input:user-invalid")) == 0
}

test "the pump offers to close a gap only inside one, and one yes doesn't close the next too" {
  question = "This is the one fill that was missing"
  tab = open_with([full(0), after_gap(full(600)), after_gap(full(1200))])
  tab.type(role(:field, "Date"), "2025-01-01")
  enter(tab, "900", "10", "30")
  tab.click(question)
  tab.click("Save fill")
  tab.type(role(:field, "Odometer"), "800")
  expect not tab.is_visible(question)
  tab.type(role(:field, "Date"), "2025-01-01")
  fill_up(tab, "300", "10", "30")
  expect cells(tab, 5) == ["30.0 mpg", "30.0 mpg", "Left out", "Left out", "Start"]
}

test "the display adds up all the partial fills that are waiting" {
  tab = open_with([full(0), partial(100, 3), partial(200, 4)])
  expect shown(tab)[1] == "7.00 gal carried to the next full tank."
}
