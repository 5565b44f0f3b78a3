import test_tabs { css, open_tab }
import ./driver { enter, figures, fill_up }

with test_tabs

test "nothing done in the sample reaches the driver's own log" {
  tab = open_tab("/")
  tab.click("Explore a sample log")
  expect tab.is_visible("64 receipts")
  enter(tab, "70000", "10", "30")
  tab.click("Add to the sample")
  expect tab.is_visible("65 receipts") and tab.stored(:unsent, "fuel-log") is none
  tab.click("Back to my log")
  fill_up(tab, "1000", "10", "30")
  expect figures(tab)[2] == "$30.00" and tab.stored(:unsent, "fuel-log") is not none
}

test "a damaged log is reported, and is set aside when a new one is started" {
  tab = open_tab("/")
  tab.store(:unsent, "fuel-log", "damaged")
  expect tab.has_text(css(".alert"), "can't be read")
  fill_up(tab, "1000", "10", "30")
  expect tab.count(css(".alert")) == 0 and tab.stored(:unsent, "fuel-log.unread") == "damaged"
}

test "the page fits a small phone" {
  tab = open_tab("/")
  tab.resize(340, 700)
  expect not tab.overflows_horizontally(css("html"))
  tab.click("Explore a sample log")
  expect not tab.overflows_horizontally(css("html"))
}
