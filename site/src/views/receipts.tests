import json
import test_tabs { BrowserTab, css, open_tab, role }
import ../driver { cells, figures, fill_up, open_with, saved_log, stored_cars }
import ../rules/examples { after_gap, full, partial }
import ../rules/fill { Exchange }

with test_tabs

fn three_fills() -> BrowserTab {
  open_with([full(0), full(300, paid: 31), full(620, paid: 32)])
}

test "each receipt is listed once, with what it counts toward" {
  abroad = Fill {
    ..full(1607, 40, 60, on_day: 40),
    unit: :liters,
    exchange: Exchange { currency: :cad, rate: 0.73 },
    note: "Banff",
  }

  tab = open_with([
    partial(0),
    full(100),
    partial(300, 4, 13),
    full(490, 9, 32),
    partial(700),
    after_gap(full(1290)),
    abroad,
    partial(1700, on_day: 41),
  ])
  expect cells(tab, 1)[..3] == ["Feb 11, 2025", "Feb 10, 2025 Banff", "Jan 1, 2025"]
  expect cells(tab, 2) == ["1,700", "1,607", "1,290", "700", "490", "300", "100", "0"]
  expect cells(tab, 3)[..3] == ["5.00 gal partial", "10.57 gal 40.00 L", "10.00 gal"]
  expect cells(tab, 4)[..3] == ["$15.00", "$43.80 CA$60.00", "$30.00"]
  expect cells(tab, 5) == [
    "Carried", "30.0 mpg", "Left out", "Left out", "30.0 mpg", "Carried", "Start", "Before start",
  ]
  expect cells(tab, 6) == ["", "13.8¢", "", "", "11.5¢", "", "", ""]
  tab.type("Search", "banff")
  tab.press("enter")
  expect cells(tab, 2) == ["1,607"]
}

test "a correction replaces its receipt, and one that's abandoned changes nothing" {
  tab = three_fills()
  tab.click("Edit the fill at 300 mi")
  tab.type("Total paid", "99")
  tab.press("escape")
  tab.click("Edit the fill at 300 mi")
  expect tab.value("Total paid") == "31.00"
  tab.type("Gallons", "12")
  tab.type(role(:field, "Odometer"), "620")
  tab.click("Save changes")
  expect tab.has_text(css("dialog .alert"), "You already have a fill at 620 mi")
  tab.type(role(:field, "Odometer"), "330")
  tab.click("Save changes")
  expect cells(tab, 5) == ["29.0 mpg", "27.5 mpg", "Start"] and figures(tab)[2] == "$93.00"
}

test "a deletion can be undone and redone" {
  tab = three_fills()
  tab.click("Edit the fill at 620 mi")
  tab.click("Delete")
  expect figures(tab) == ["30.0 mpg", "10.3¢", "$61.00"]
  tab.click("Undo")
  expect figures(tab) == ["31.0 mpg", "10.2¢", "$93.00"]
  tab.click("Redo")
  tab.reload()
  expect cells(tab, 2) == ["300", "0"]
}

test "a toast's Undo goes when something else is changed" {
  tab = three_fills()
  tab.click("Edit the fill at 620 mi")
  tab.click("Delete")
  expect tab.is_visible("Fill deleted.")
  fill_up(tab, "610", "10", "30")
  expect not tab.is_visible("Fill deleted.")
}

test "a tab can't edit or undo over another's work" {
  first = three_fills()
  second = open_tab("/")
  fill_up(first, "900", "10", "30")
  first.click("Edit the fill at 0 mi")
  second.click("Edit the fill at 0 mi")
  second.click("Delete")
  first.click("Save changes")
  expect first.is_visible("That fill has been changed or deleted in another tab.")
  first.click("Cancel")
  expect first.is_disabled("Undo last change") and cells(first, 2) == ["900", "620", "300"]
}

test "a tab can't undo over another's work that it hasn't heard of yet" {
  tab = open_with([full(0)])
  fill_up(tab, "150", "10", "30")
  fill_up(tab, "300", "10", "30")
  tab.store(
    :unsent,
    "fuel-log",
    json.encode(saved_log([full(0), full(300), full(600)])),
    is_heard: false,
  )
  tab.click("Undo last change")
  expect tab.is_disabled("Undo last change") and tab.is_disabled("Redo")
  tab.reload()
  expect cells(tab, 2) == ["600", "300", "0"]
}

test "a fill whose reading is corrected past another's still follows its gap" {
  tab = open_with([full(0), after_gap(full(120)), full(300), full(600)])
  tab.click("Edit the fill at 120 mi")
  tab.type(role(:field, "Odometer"), "1200")
  tab.click("Save changes")
  expect cells(tab, 5) == ["Left out", "30.0 mpg", "Left out", "Start"]
}

test "a slip on the currency doesn't turn gallons into liters" {
  tab = open_with([full(0), full(300)])
  tab.click("Edit the fill at 300 mi")
  tab.type("Paid in", "Canadian dollars")
  tab.type("Paid in", "US dollars")
  tab.click("Save changes")
  expect figures(tab)[0] == "30.0 mpg"
}

test "coming back to a receipt's own currency leaves it as it was" {
  fills = [
    full(0),
    Fill { ..full(100), unit: :liters },
    Fill { ..full(200), exchange: Exchange { currency: :mxn, rate: 0.05 } },
    Fill { ..full(300), unit: :liters, exchange: Exchange { currency: :cad, rate: 0.8 } },
    Fill { ..full(400), unit: :liters, exchange: Exchange { currency: :cad, rate: 0.7 } },
  ]
  fill = fills[each(3, 2, 1, 0)]
  tab = open_with(fills)
  tab.click("Edit the fill at {fill.odometer} mi")
  for title in ["Euros", "US dollars", "Mexican pesos", "Canadian dollars"] {
    tab.type("Paid in", title)
  }

  tab.type("Paid in", fill.exchange?.currency.title else "US dollars")
  tab.click("Save changes")
  expect tab.is_visible("Fill updated.")
  expect stored_cars(tab).map(car => car.log) == [saved_log(fills)]
}
