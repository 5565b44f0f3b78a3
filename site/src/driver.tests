// What a driver does on the page, and what he reads there.
import json
import test_tabs { BoundingBox, BrowserTab, css, open_blank_tab, role }
import time { Date }
import uuid
import ./rules/examples { car_of, garage_of, january, log_of, truck_fills }
import ./rules/fill { Fill }
import ./rules/garage { Car, from_saved }
import ./rules/log { FuelLog }

// The log as the page saved it before there were cars, with ids.
pub fn saved_log(fills: [Fill]) -> FuelLog { log_of(fills).with_ids(uuid.nil) }

pub fn open_with(fills: [Fill]) -> BrowserTab {
  tab = open_blank_tab()
  tab.visit("/")
  tab.store(:unsent, "fuel-log", json.encode(saved_log(fills)))
  tab
}

// Puts in fills at 0, 300 and 1,200, as the page saved them before receipts had ids.
pub fn store_old_log(tab: BrowserTab) {
  fills = [0, 300, 1200].map(
    reading => json.fill(`{"odometer":?,"date":"2025-01-01","amount":10,"paid":30}`, reading)
  )
  tab.store(:unsent, "fuel-log", `{"fills":[` + fills.join(",") + "]}")
}

pub fn open_old_log() -> BrowserTab {
  tab = open_with([])
  store_old_log(tab)
  tab
}

pub fn open_cars(cars: [Car]) -> BrowserTab { load_cars(open_blank_tab(), cars) }

fn load_cars(tab: BrowserTab, cars: [Car]) -> BrowserTab {
  tab.visit("/")
  tab.store(:unsent, "fuel-log", json.encode(garage_of(cars).with_ids(uuid.nil)))
  tab
}

pub fn open_on_phone(cars: [Car]) -> BrowserTab {
  tab = open_blank_tab()
  tab.add_touch_screen()
  tab.resize(390, 800)
  load_cars(tab, cars)
}

pub fn is_on_screen(box: BoundingBox) -> Bool {
  box.x >= 0 and box.y >= 0 and box.x + box.width <= 390 and box.y + box.height <= 800
}

pub fn open_civic_and_truck() -> BrowserTab {
  open_cars([car_of(0, "Civic", january(2027)), car_of(1, "Truck", truck_fills())])
}

pub fn car_names(tab: BrowserTab) -> List<Text> { tab.texts(css("[role=tab] .name")) }

pub fn choose(tab: BrowserTab, name: Str) { tab.click(css("[role=tab]", showing: name)) }

pub fn figures_of(tab: BrowserTab, name: Str) -> List<Text> {
  choose(tab, name)
  figures(tab)
}

pub fn edit_cars(tab: BrowserTab, item: Str) {
  tab.click("Edit cars")
  tab.click(item)
}

pub fn add_car(tab: BrowserTab, name: Str) {
  edit_cars(tab, "Add a car")
  tab.type("Name", name)
  tab.click("Add car")
}

pub fn rename_car(tab: BrowserTab, from: Str, to: Str) {
  choose(tab, from)
  edit_cars(tab, "Rename {from}")
  tab.type("Name", to)
  tab.click("Rename")
}

pub fn remove_car(tab: BrowserTab, name: Str) {
  choose(tab, name)
  edit_cars(tab, "Remove {name}")
  tab.click("Remove")
}

pub fn erase_log(tab: BrowserTab) {
  tab.click("Erase log")
  tab.click("Erase")
}

pub fn move_fill(tab: BrowserTab, odometer: Int, to: Str, date: Str? = none) {
  tab.click("Edit the fill at {odometer.with_commas()} mi")
  tab.type(role(:field, "Car"), to)
  if date is some(day) { tab.type(role(:field, "Date"), day) }
  tab.click("Save changes")
}

pub fn stored_cars(tab: BrowserTab) -> List<Car> {
  text = tab.stored(:unsent, "fuel-log") else panic("nothing has been saved")
  from_saved(text)?.cars else panic("what was saved can't be read")
}

pub fn enter(tab: BrowserTab, odometer: Str, gallons: Str, total: Str) {
  tab.type(role(:field, "Odometer"), odometer)
  tab.type("Gallons", gallons)
  tab.type("Total paid", total)
}

pub fn fill_up(tab: BrowserTab, odometer: Str, gallons: Str, total: Str) {
  enter(tab, odometer, gallons, total)
  tab.click("Save fill")
}

pub fn fill_up_on(tab: BrowserTab, odometer: Int, date: Str) {
  tab.type(role(:field, "Date"), date)
  fill_up(tab, "{odometer}", "10", "30")
}

pub fn fill_truck_on(tab: BrowserTab, odometer: Int, date: Str) {
  tab.type(role(:field, "Date"), date)
  fill_up(tab, "{odometer}", "20", "70")
}

// Edits the fill at `odometer`, and types over just the fields that are given.
pub fn correct_fill(
  tab: BrowserTab,
  odometer: Int,
  reading: Int? = none,
  total: Str? = none,
  date: Str? = none,
) {
  tab.click("Edit the fill at {odometer.with_commas()} mi")
  if reading is some(miles) { tab.type(role(:field, "Odometer"), "{miles}") }
  if total is some(paid) { tab.type("Total paid", paid) }
  if date is some(day) { tab.type(role(:field, "Date"), day) }
  tab.click("Save changes")
}

pub fn delete_fill(tab: BrowserTab, odometer: Int) {
  tab.click("Edit the fill at {odometer.with_commas()} mi")
  tab.click("Delete")
}

// This counts from the day that the pump offers.
pub fn days_from_today(tab: BrowserTab, days: Int) -> Date {
  Date.parse(tab.value(role(:field, "Date")))?.plus_days(days) else panic("the pump offers no date")
}

// These are overall economy, cost per mile and spending.
pub fn figures(tab: BrowserTab) -> List<Text> { tab.texts(css(".figure")) }

// These are the lines of the card that a month's bar has opened.
pub fn month_card(tab: BrowserTab) -> Text { tab.texts(css("#month-figures p")).join(" | ") }

// The oldest month on show has bar 1, and the newest has bar 12.
pub fn month_at(tab: BrowserTab, bar: Int) -> Text {
  tab.click(css(".months li:nth-child({bar})"))
  month_card(tab)
}

// This is one column of the receipts, newest first. The date's is column 1.
pub fn cells(tab: BrowserTab, number: Int) -> List<Text> {
  tab.texts(css("tbody tr > :nth-child({number})"))
}

pub fn import_text(tab: BrowserTab, text: Str) { import_bytes(tab, text.bytes) }

pub fn import_bytes(tab: BrowserTab, bytes: [u8]) {
  tab.add_file("log.csv", "text/csv", bytes)
  tab.type(css("input[type=file]"), "log.csv")
}

pub fn answer_if_asked(tab: BrowserTab, answer: Str) {
  if tab.count(css("dialog")) > 0 { tab.click(answer) }
}

pub fn export(tab: BrowserTab) -> Text {
  tab.click("Export")
  tab.downloads().last()?.text() else panic("nothing was downloaded")
}
