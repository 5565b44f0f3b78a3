// What a driver does on the page, and what he reads there.
import json
import test_tabs { BrowserTab, css, open_blank_tab, role }
import time { Date }
import uuid
import ./rules/examples { log_of }
import ./rules/fill { Fill }
import ./rules/garage { Car, from_saved }
import ./rules/log { FuelLog }

// The log as the page saved it before there were cars, with ids.
pub fn saved_log(fills: [Fill]) -> FuelLog { log_of(fills).with_ids(uuid.nil) }

pub fn open_with(fills: [Fill]) -> BrowserTab {
  tab = open_blank_tab()
  tab.visit("/")
  tab.store(:unsent, "fuel-log", json.encode(saved_log(fills)))
  tab
}

pub fn stored_cars(tab: BrowserTab) -> List<Car> {
  text = tab.stored(:unsent, "fuel-log") else panic("nothing has been saved")
  from_saved(text)?.cars else panic("what was saved can't be read")
}

pub fn enter(tab: BrowserTab, odometer: Str, gallons: Str, total: Str) {
  tab.type(role(:field, "Odometer"), odometer)
  tab.type("Gallons", gallons)
  tab.type("Total paid", total)
}

pub fn fill_up(tab: BrowserTab, odometer: Str, gallons: Str, total: Str) {
  enter(tab, odometer, gallons, total)
  tab.click("Save fill")
}

pub fn fill_up_on(tab: BrowserTab, odometer: Int, date: Str) {
  tab.type(role(:field, "Date"), date)
  fill_up(tab, "{odometer}", "10", "30")
}

pub fn delete_fill(tab: BrowserTab, odometer: Int) {
  tab.click("Edit the fill at {odometer.with_commas()} mi")
  tab.click("Delete")
}

// This counts from the day that the pump offers.
pub fn days_from_today(tab: BrowserTab, days: Int) -> Date {
  Date.parse(tab.value(role(:field, "Date")))?.plus_days(days) else panic("the pump offers no date")
}

// These are overall economy, cost per mile and spending.
pub fn figures(tab: BrowserTab) -> List<Text> { tab.texts(css(".figure")) }

// This is one column of the receipts, newest first. The date's is column 1.
pub fn cells(tab: BrowserTab, number: Int) -> List<Text> {
  tab.texts(css("tbody tr > :nth-child({number})"))
}
