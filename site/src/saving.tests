// What the page says and keeps when the browser can save a change, and when it can't.
import test_tabs { BrowserTab, css, open_tab, role, wait }
import ./driver {
  add_car, correct_fill, delete_fill, enter, erase_log, export, figures, fill_up, import_text,
  is_on_screen, move_fill, open_cars, open_old_log, open_on_phone, open_with, remove_car,
  rename_car, stored_cars,
}
import ./rules/examples { after_gap, car_of, full, headings, january }

with test_tabs

table Change    | news: Str? {
  typed         | "Saved. That stretch made 30.0 mpg."
  corrected     | "Fill updated."
  moved         | "Fill moved to Truck."
  deleted       | "Fill deleted."
  found         | "Fill added."
  lost          | "That stretch is left out of your mpg. Its receipts still count as spent."
  confirmed     | "Good driving. 90.0 mpg it is."
  counted_again | "That stretch counts toward your mpg again."
  imported      | "Imported 1 fill."
  reopened      | "Those miles are left out of your mpg."
  car_added     | none
  car_renamed   | none
  car_removed   | "Truck removed."
  erased        | "Log erased."
  undone        | none
  redone        | none
}

fn import_for_civic(tab: BrowserTab, row: Str) {
  import_text(tab, "{headings},missed_before,car\n{row},Civic")
}

// These are the steps that come before the change itself.
fn prepare(tab: BrowserTab, change: Change) {
  match change {
    :counted_again => tab.click("Earlier stretch")
    :reopened => import_for_civic(tab, "2025-01-01,300,10,gallons,30,true,true")
    :undone => add_car(tab, "Van")
    :redone => {
      add_car(tab, "Van")
      tab.click("Undo last change")
    }
    else => {}
  }

  // Any news of those has then gone.
  wait(11s)
}

fn make(tab: BrowserTab, change: Change) {
  match change {
    :typed => fill_up(tab, "2100", "10", "30")
    :corrected => correct_fill(tab, 300, reading: 310)
    :moved => move_fill(tab, 300, "Truck")
    :deleted => delete_fill(tab, 300)
    :found => {
      tab.click("Yes, I have the receipt")
      tab.type(role(:field, "Date"), "2025-01-01")
      enter(tab, "1200", "10", "30")
      tab.click("Add fill")
    }
    :lost => tab.click("Yes, it's lost")
    :confirmed => tab.click("No, that's right")
    :counted_again => tab.click("Nothing is missing")
    :imported => import_for_civic(tab, "2025-01-02,2100,10,gallons,30,true,false")
    :reopened => tab.click("A fill is missing")
    :car_added => add_car(tab, "Van")
    :car_renamed => rename_car(tab, "Civic", "Honda")
    :car_removed => remove_car(tab, "Truck")
    :erased => { erase_log(tab) }
    :undone => tab.click("Undo last change")
    :redone => tab.click("Redo")
  }
}

test "every change gives its news if it's saved, and one warning in its place if it isn't" {
  (change, is_full) = (each(Change.all), each(false, true))
  fills = [full(0), full(300), after_gap(full(900)), full(1800)]
  tab = open_cars([car_of(0, "Civic", fills), car_of(1, "Truck")])
  prepare(tab, change)
  stored = tab.stored(:unsent, "fuel-log")
  tab.set_storage_full(is_full)
  make(tab, change)
  expect (tab.stored(:unsent, "fuel-log") == stored) == is_full

  what = if change is :typed | :found { "fill" } else { "change" }
  expected: Text? = if is_full { "This browser couldn't save that {what}." } else { change.news }
  expect tab.count(css(".toast")) == if expected is none { 0 } else { 1 }
  expect expected is none or expected is some(text) and tab.has_text(css(".toast"), text)
}

test "trying an unsaved correction again is no success, until there's room" {
  tab = open_cars([car_of(0, "Civic", [full(0), full(300)])])
  tab.set_storage_full(true)
  for from in [300, 310] { correct_fill(tab, from, reading: 310) }
  expect not tab.is_visible("Fill updated.")
  tab.set_storage_full(false)
  correct_fill(tab, 310, reading: 310)
  expect tab.is_visible("Fill updated.") and stored_cars(tab)[0].log.fills[1].odometer == 310
}

test "a fill that can't be stored isn't called saved, and is stored with the next" {
  tab = open_with([full(0)])
  tab.set_storage_full(true)
  fill_up(tab, "300", "10", "30")
  expect tab.is_visible("This browser couldn't save that fill.")
  expect tab.has_text(css(".alert"), "Export your log") and figures(tab)[2] == "$60.00"
  tab.set_storage_full(false)
  fill_up(tab, "600", "10", "30")
  tab.reload()
  expect tab.count(css(".alert")) == 0 and figures(tab)[2] == "$90.00"
  expect tab.browser_messages().is_empty()
}

test "the browser asks before a fill that couldn't be stored is lost, and not otherwise" {
  tab = open_with([full(0)])
  fill_up(tab, "300", "10", "30")
  tab.reload()
  expect tab.browser_messages().is_empty()
  tab.set_storage_full(true)
  fill_up(tab, "600", "10", "30")
  tab.reload()
  expect tab.browser_messages() == ["Leave site?"]
}

test "on a phone, a correction that can't be stored says so in sight, and isn't called updated" {
  tab = open_on_phone([car_of(0, "My car", january(2026))])
  tab.set_storage_full(true)
  tab.click("Edit the fill at 50,300 mi")
  tab.type("Total paid", "41")
  tab.click("Save changes")
  expect tab.texts(css(".toast")) == ["This browser couldn't save that change. ×"]
  expect is_on_screen(tab.bounding_box(css(".toast")))
}

test "a damaged log is reported, and is set aside when a new one is started" {
  tab = open_tab("/")
  tab.store(:unsent, "fuel-log", "damaged")
  expect tab.has_text(css(".alert"), "can't be read")
  fill_up(tab, "1000", "10", "30")
  expect tab.count(css(".alert")) == 0 and tab.stored(:unsent, "fuel-log.unread") == "damaged"
}

test "an older log can be exported when storage is full, and its ids are saved with the next change" {
  tab = open_old_log()
  tab.set_storage_full(true)
  file = export(tab)
  expect tab.has_text(css(".alert"), "couldn't save")
  tab.set_storage_full(false)
  correct_fill(tab, 300, reading: 310, total: "31")
  tab.reload()
  import_text(tab, file)
  expect tab.is_visible("Imported 0 fills. Skipped 3 that you already have.")
}
