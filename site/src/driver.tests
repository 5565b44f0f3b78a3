// What a driver does on the page, and what he reads there.
import json
import test_tabs { BrowserTab, css, open_blank_tab, role }
import time { Date }
import ./rules/examples { log_of }
import ./rules/fill { Fill }

pub fn open_with(fills: [Fill]) -> BrowserTab {
  tab = open_blank_tab()
  tab.visit("/")
  tab.store(:unsent, "fuel-log", json.encode(log_of(fills)))
  tab
}

pub fn enter(tab: BrowserTab, odometer: Str, gallons: Str, total: Str) {
  tab.type(role(:field, "Odometer"), odometer)
  tab.type("Gallons", gallons)
  tab.type("Total paid", total)
}

pub fn fill_up(tab: BrowserTab, odometer: Str, gallons: Str, total: Str) {
  enter(tab, odometer, gallons, total)
  tab.click("Save fill")
}

// This counts from the day that the pump offers.
pub fn days_from_today(tab: BrowserTab, days: Int) -> Date {
  Date.parse(tab.value(role(:field, "Date")))?.plus_days(days) else panic("the pump offers no date")
}

// These are overall economy, cost per mile and spending.
pub fn figures(tab: BrowserTab) -> List<Text> { tab.texts(css(".figure")) }

// This is one column of the receipts, newest first. The date's is column 1.
pub fn cells(tab: BrowserTab, number: Int) -> List<Text> {
  tab.texts(css("tbody tr > :nth-child({number})"))
}
