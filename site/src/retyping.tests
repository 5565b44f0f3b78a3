// Deleting receipts and typing them again, around a fill that's known to be missing. These tests
// use the page, and rules/retyping.tests tries the same on drawn logs.
import json
import test_tabs { BrowserTab, open_tab, role }
import ./driver {
  cells, correct_fill, delete_fill, erase_log, export, figures, figures_of, fill_truck_on, fill_up,
  fill_up_on, import_text, open_cars, open_with,
}
import ./rules/examples { after_gap, car_of, dated, full, january, january_and_gap }
import ./rules/fill { Fill }

with test_tabs

test "deleting the newest fill doesn't find the one that was missed before it" {
  tab = open_with([full(0), full(300), after_gap(full(680))])
  tab.click("Edit the fill at 680 mi")
  tab.click("Delete")
  expect tab.is_visible("Fill deleted. Its gap passes to your next fill.")
  tab.reload()
  fill_up(tab, "680", "10", "30")
  fill_up(tab, "980", "10", "30")
  expect cells(tab, 5) == ["30.0 mpg", "Left out", "30.0 mpg", "Start"]
}

test "a gap outlasts deleting the newest fills, and retyping them oldest first" {
  tab = open_with(january_and_gap(2027))
  delete_fill(tab, 51_280)
  delete_fill(tab, 50_900)
  fill_up_on(tab, 50_900, "2027-01-22")
  fill_up_on(tab, 51_280, "2027-02-05")
  fill_up_on(tab, 51_580, "2027-02-12")
  expect cells(tab, 5) == ["30.0 mpg", "Left out", "Left out", "30.0 mpg", "30.0 mpg", "Start"]
  expect figures(tab) == ["30.0 mpg", "10.0¢", "$180.00"]
}

test "a gap outlasts deleting the oldest fills, and retyping them newest first" {
  tab = open_with([
    dated(50_000, "2027-01-01"),
    after_gap(dated(50_380, "2027-01-08")),
    dated(50_680, "2027-01-15"),
    dated(50_980, "2027-01-22"),
  ])
  delete_fill(tab, 50_000)
  delete_fill(tab, 50_380)
  fill_up_on(tab, 50_380, "2027-01-08")
  fill_up_on(tab, 50_000, "2027-01-01")
  fill_up_on(tab, 49_700, "2026-12-25")
  expect cells(tab, 5) == ["30.0 mpg", "Left out", "Left out", "30.0 mpg", "Start"]
  expect figures(tab) == ["30.0 mpg", "10.0¢", "$150.00"]
}

test "a gap outlasts a mistyped reading only until the first fill of a later day" {
  tab = open_with(january(2027))
  tab.click("I missed a fill before this one")
  fill_up_on(tab, 512_800, "2027-02-05")
  delete_fill(tab, 512_800)
  fill_up_on(tab, 51_280, "2027-02-05")
  fill_up_on(tab, 51_580, "2027-02-12")
  fill_up_on(tab, 51_880, "2027-02-19")
  expect cells(tab, 5)[..4] == ["30.0 mpg", "Left out", "Left out", "30.0 mpg"]
  expect figures(tab) == ["30.0 mpg", "10.0¢", "$210.00"]
}

test "a gap that waits in an older log reaches to the first fill past its newest" {
  tab = open_tab("/")
  fills = json.encode([full(0), full(300)][..])
  tab.store(:unsent, "fuel-log", `{"fills":` + fills + `,"ends_in_gap":true}`)
  if each(false, true) {
    delete_fill(tab, 300)
    fill_up_on(tab, 300, "2025-01-01")
  }

  fill_up_on(tab, 680, "2025-01-01")
  fill_up_on(tab, 980, "2025-01-01")
  expect cells(tab, 5)[..2] == ["30.0 mpg", "Left out"]
}

fn gap_first() -> List<Fill> {
  [after_gap(dated(50_380, "2026-01-08")), dated(50_680, "2026-01-15"), dated(50_980, "2026-01-22")]
}

test "the gap before the first fill stays there when that's retyped, even from a backup" {
  tab = open_with(gap_first())
  delete_fill(tab, 50_380)
  if each(false, true) {
    file = export(tab)
    erase_log(tab)
    import_text(tab, file)
  }

  fill_up_on(tab, 50_380, "2026-01-08")
  fill_up_on(tab, 50_000, "2026-01-01")
  fill_up_on(tab, 49_700, "2025-12-25")
  expect cells(tab, 5) == ["30.0 mpg", "Left out", "Left out", "30.0 mpg", "Start"]
  expect figures(tab) == ["30.0 mpg", "10.0¢", "$150.00"]
}

// The gap then waits from 50,600 to 51,280.
fn open_with_gap_waiting() -> BrowserTab {
  tab = open_with(january_and_gap(2026))
  for reading in [51_280, 50_900] { delete_fill(tab, reading) }
  tab
}

fn fill_up_today(tab: BrowserTab, odometer: Int) { fill_up(tab, "{odometer}", "10", "30") }

test "a gap that a slip ended waits again once that's corrected or deleted" {
  tab = open_with_gap_waiting()
  slip = each(50_900, 59_000)
  if slip == 50_900 { fill_up_today(tab, slip) } else { fill_up_on(tab, slip, "2026-01-22") }
  tab.reload()
  if each(true, false) {
    correct_fill(tab, slip, reading: 50_900, date: "2026-01-22")
  } else {
    delete_fill(tab, slip)
    fill_up_on(tab, 50_900, "2026-01-22")
  }

  fill_up_on(tab, 51_280, "2026-02-05")
  fill_up_on(tab, 51_580, "2026-02-12")
  expect cells(tab, 5) == ["30.0 mpg", "Left out", "Left out", "30.0 mpg", "30.0 mpg", "Start"]
  expect figures(tab) == ["30.0 mpg", "10.0¢", "$180.00"]
}

test "once a slip is corrected, the gap that it ended reaches the fills that were entered since" {
  tab = open_with_gap_waiting()
  for reading in [50_900, 51_280] { fill_up_today(tab, reading) }
  correct_fill(tab, 50_900, date: "2026-01-22")
  correct_fill(tab, 51_280, date: "2026-02-05")
  expect cells(tab, 5) == ["Left out", "Left out", "30.0 mpg", "30.0 mpg", "Start"]
  expect figures(tab) == ["30.0 mpg", "10.0¢", "$150.00"]
}

test "a gap that a slip ended at the oldest end waits again once that's corrected" {
  tab = open_with([dated(50_000, "2026-01-01")] + gap_first())
  for reading in [50_000, 50_380] { delete_fill(tab, reading) }
  fill_up_on(tab, 50_380, "2025-01-08")
  correct_fill(tab, 50_380, date: "2026-01-08")
  fill_up_on(tab, 50_000, "2026-01-01")
  expect cells(tab, 5) == ["30.0 mpg", "Left out", "Left out", "Start"]
  expect figures(tab) == ["30.0 mpg", "10.0¢", "$120.00"]
}

test "a gap that the driver has closed stays closed when the fill that ended it is corrected" {
  tab = open_with(january_and_gap(2026))
  delete_fill(tab, 51_280)
  fill_up_on(tab, 51_280, "2026-02-05")
  expect cells(tab, 5)[0] == "Left out"
  tab.click("Edit the fill at 51,280 mi")
  tab.click("I missed a fill before this one")
  tab.click("Save changes")
  correct_fill(tab, 51_280, reading: 51_260)
  fill_up_on(tab, 51_560, "2026-02-12")
  expect cells(tab, 5) == ["30.0 mpg", "36.0 mpg", "30.0 mpg", "30.0 mpg", "30.0 mpg", "Start"]
  expect figures(tab)[0] == "31.2 mpg" and figures(tab)[2] == "$180.00"
}

test "a gap that a deletion passed to a mistyped fill outlasts that fill's correction" {
  tab = open_with(january_and_gap(2026))
  delete_fill(tab, 50_900)
  fill_up_today(tab, 59_000)
  delete_fill(tab, 51_280)
  correct_fill(tab, 59_000, reading: 50_900, date: "2026-01-22")
  fill_up_on(tab, 51_280, "2026-02-05")
  expect cells(tab, 5)[0] == "Left out" and figures(tab) == ["30.0 mpg", "10.0¢", "$150.00"]
}

test "a gap that another car's fill ended waits again once that's moved to its own car" {
  tab = open_cars([
    car_of(0, "Civic", january_and_gap(2026)),
    car_of(1, "Truck", [dated(80_000, "2026-01-02")]),
  ])
  delete_fill(tab, 51_280)
  fill_truck_on(tab, 80_300, "2026-02-06")
  tab.click("Edit the fill at 80,300 mi")
  tab.type(role(:field, "Car"), "Truck")
  tab.click("I missed a fill before this one")
  tab.click("Save changes")
  fill_up_on(tab, 51_280, "2026-02-05")
  fill_up_on(tab, 51_580, "2026-02-12")
  expect cells(tab, 5) == ["30.0 mpg", "Left out", "30.0 mpg", "30.0 mpg", "30.0 mpg", "Start"]
  expect figures(tab) == ["30.0 mpg", "10.0¢", "$180.00"]
  expect figures_of(tab, "Truck") == ["15.0 mpg", "23.3¢", "$100.00"]
}

// 50,900 has been retyped with today's date, which ended the gap that waited until 51,280.
fn expect_gap_once_corrected(tab: BrowserTab) {
  correct_fill(tab, 50_900, date: "2026-01-22")
  fill_up_on(tab, 51_280, "2026-02-05")
  expect cells(tab, 5) == ["Left out", "Left out", "30.0 mpg", "30.0 mpg", "Start"]
  expect figures(tab) == ["30.0 mpg", "10.0¢", "$150.00"]
}

test "a slip can be corrected again after Undo, and its gap still waits" {
  tab = open_with_gap_waiting()
  fill_up_today(tab, 50_900)
  correct_fill(tab, 50_900, date: "2026-01-22")
  tab.click("Undo last change")
  expect_gap_once_corrected(tab)
}

// An earlier page saved this just after that slip. Drivers have such logs, so never renew it.
const log_with_slip: Str = embed "fixtures/log_with_slip.json"

test "a slip in a log that an earlier page saved can be corrected, and its gap waits again" {
  tab = open_tab("/")
  tab.store(:unsent, "fuel-log", log_with_slip)
  tab.reload()
  expect_gap_once_corrected(tab)

  // Storage would keep a second copy of a log that had a field which the page doesn't know.
  expect tab.stored_keys(:unsent) == ["fuel-log"]
}
