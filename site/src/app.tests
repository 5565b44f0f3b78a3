import test_tabs { css, open_tab }
import ./driver { enter, erase_log, figures, fill_up, open_civic_and_truck, open_with }
import ./rules/examples { full }

with test_tabs

test "nothing done in the sample reaches the driver's own log" {
  tab = open_tab("/")
  tab.click("Explore a sample log")
  expect tab.is_visible("64 receipts")
  enter(tab, "70000", "10", "30")
  tab.click("Add to the sample")
  expect tab.is_visible("65 receipts") and tab.stored(:unsent, "fuel-log") is none
  tab.click("Back to my log")
  fill_up(tab, "1000", "10", "30")
  expect figures(tab)[2] == "$30.00" and tab.stored(:unsent, "fuel-log") is not none
}

test "the page fits a small phone" {
  tab = open_tab("/")
  tab.resize(340, 700)
  expect not tab.overflows_horizontally(css("html"))
  tab.click("Explore a sample log")
  expect not tab.overflows_horizontally(css("html"))
}

test "everything that has a tooltip can take the focus" {
  tab = open_tab("/")
  tab.click("Explore a sample log")
  expect tab.count(css("[data-tip]")) > 0
  expect tab.count(css("[data-tip]:not(button, [tabindex='0'])")) == 0
}

test "Undo can't bring the sample into the driver's log" {
  tab = open_tab("/")
  tab.click("Explore a sample log")
  tab.click("Yes, it's lost")
  expect tab.is_visible("Undo")
  tab.click("Back to my log")
  expect tab.is_disabled("Undo last change") and not tab.is_visible("Undo")
}

test "Undo and Redo work in the sample, and save nothing" {
  tab = open_tab("/")
  tab.click("Explore a sample log")
  enter(tab, "70000", "10", "30")
  tab.click("Add to the sample")
  tab.click("Undo last change")
  expect tab.is_visible("64 receipts")
  tab.click("Redo")
  expect tab.is_visible("65 receipts") and tab.stored(:unsent, "fuel-log") is none
}

test "the driver's own log can't be brought into the sample, by Undo or by Import" {
  tab = open_with([full(0)])
  erase_log(tab)
  expect not tab.is_disabled("Undo last change") and tab.count(css("input[type=file]")) == 1
  tab.click("Explore a sample log")
  expect tab.is_disabled("Undo last change") and tab.count(css("input[type=file]")) == 0
}

test "twenty years of weekly fills add up" {
  set_time_limit(120s)
  tab = open_with(List.filled_by(1040, i => full(300 * i, on_day: 7 * (i - 1040))))
  tab.click("All")
  fill_up(tab, "312000", "10", "30")
  expect figures(tab) == ["30.0 mpg", "10.0¢", "$31,230.00"]
  expect tab.count(css(".economy circle")) == 1040
}

test "the most extreme entries still draw" {
  tab = open_with([
    full(0, on_day: -45_000),
    full(1, 999.999, 99_999.99),
    full(9_999_999, 0.001, 0),
  ])
  expect figures(tab) == ["10,000.0 mpg", "1.0¢", "$100,029.99"]
  expect tab.count(css(".chart circle")) == 4 and tab.is_visible("Did you forget a fill?")
}

test "the page holds still under a click after it's reloaded shorter than it was" {
  tab = open_tab("/")
  tab.click("Explore a sample log")
  tab.click("Page 3")
  tab.reload()
  tab.click("Import")
  expect tab.bounding_box("Import").y >= 0
}

test "random use never breaks the page" {
  set_time_limit(480s)
  tab = open_with([full(0), full(300, on_day: 7), full(600, on_day: 14), full(1200, on_day: 28)])
  tab.run_random_steps(200)
}

test "random use never breaks the page when there are several cars" {
  set_time_limit(480s)
  open_civic_and_truck().run_random_steps(200)
}
