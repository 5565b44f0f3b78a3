// Importing a file: which are refused, and that no receipt counts twice. Its gaps are in
// importer_gaps.tests, and its cars in importer_cars.tests.
import test_tabs { BrowserTab, css, open_tab, role }
import ../driver {
  answer_if_asked, cells, correct_fill, days_from_today, delete_fill, enter, export, figures,
  fill_up_on, import_bytes, import_text, open_with, saved_log, store_old_log,
}
import ../rules/examples { after_gap, csv_of, full, headings, january, log_of, old_headings }
import ../rules/fill { Fill }

with test_tabs

fn without_ids(fills: [Fill]) -> Text { csv_of(log_of(fills)) }

test "a log moves to another device, and importing it twice counts it once" {
  laptop = open_with([full(0), full(300), after_gap(full(900))])
  laptop.click("Export")
  phone = open_tab("/", browser: "phone")
  import_text(phone, laptop.downloads()[0].text())
  expect phone.is_visible("Imported 3 fills.")
  import_text(phone, laptop.downloads()[0].text())
  expect phone.is_visible("Imported 0 fills. Skipped 3 that you already have.")
  expect figures(phone) == ["30.0 mpg", "10.0¢", "$90.00"]
}

test "a file that isn't a log, or contradicts this one, changes nothing" {
  tab = open_with([full(0), full(300)])
  import_text(tab, each("milk,eggs\n1,12\n", "{headings}\n2024-01-01,600,9,gallons,9,true"))
  expect tab.has_text(css(".toast"), "Nothing was imported") and figures(tab)[2] == "$60.00"
}

test "the README's sheet adds three fills" {
  tab = open_tab("/")
  rows = [
    "2026-01-01,50000,10,gallons,30,true",
    "2026-01-05,50200,5,gallons,15,false",
    "2026-01-12,50450,10,gallons,30,true",
  ]
  import_text(tab, "{headings}\n{rows.join("\n")}")
  expect tab.is_visible("Imported 3 fills.") and figures(tab) == ["30.0 mpg", "10.0¢", "$75.00"]
}

test "a sheet may have semicolons between its columns" {
  tab = open_tab("/")
  rows = "2026-01-01;50000;10;gallons;30;true\n2026-01-08;50300;37.85;liters;31.50;true"
  import_text(tab, "{headings.replace(",", ";")}\n{rows}")
  expect tab.is_visible("Imported 2 fills.") and figures(tab) == ["30.0 mpg", "10.5¢", "$61.50"]
}

test "a sheet that was saved as Latin-1 is refused" {
  tab = open_with(january(2026))
  e_acute: [u8] = [0xe9]
  sheet = concat(["{headings},note\n2026-01-29,51200,10,gallons,30,true,Montr", e_acute, "al"])
  import_bytes(tab, sheet)
  expect tab.is_visible("Nothing was imported. The file isn't UTF-8 text.")
  expect figures(tab)[2] == "$120.00"
}

test "a file may have a fill from today, but not from tomorrow" {
  (days, spent) = each((0, "$39.00"), (1, "$30.00"))
  tab = open_with([full(0)])
  row = "{days_from_today(tab, days)},300,9,gallons,9,true"
  import_text(tab, "{headings}\n{row}")
  expect figures(tab)[2] == spent
}

test "a backup doesn't count a receipt again because its reading has been corrected since" {
  fills = [full(0), full(310, 11, 37, on_day: 5), full(600, on_day: 9)]
  tab = open_with(fills)
  file = if each(true, false) { export(tab) } else { without_ids(fills) }
  correct_fill(tab, 310, reading: 301)
  import_text(tab, file)
  answer_if_asked(tab, "Skip")
  expect figures(tab) == ["28.6 mpg", "11.2¢", "$97.00"]
}

test "whichever readings have been corrected, a backup brings back just what was deleted" {
  // The first two are alike, and 400 takes one of them past the other.
  (first_shift, second_shift, deletes) = (each(0, -9, 400), each(0, 9), each(false, true))
  fills = [full(100, 11, 37), full(400, 11, 37), full(900, 12, 41)]
  tab = open_with(fills)
  file = if each(true, false) { export(tab) } else { without_ids(fills) }
  correct_fill(tab, 100, reading: 100 + first_shift)
  correct_fill(tab, 400, reading: 400 + second_shift)
  corrected = (figures(tab), cells(tab, 2))
  if deletes { delete_fill(tab, 900) }
  import_text(tab, file)
  answer_if_asked(tab, "Skip")
  expect (figures(tab), cells(tab, 2)) == corrected
}

test "receipts that are only alike can be imported anyway" {
  tab = open_with(List.filled_by(4, i => full(300 * i)))
  import_text(tab, csv_of(log_of(List.filled_by(5, i => full(1200 + 300 * i)))))
  expect tab.is_visible("Skip 4 receipts that you seem to have already?")
  expect tab.has_text(
    css("dialog"),
    "1,800 mi on Jan 1, 2025, which you have at 600 mi; and 1 more.",
  )
  tab.click("Import anyway")
  expect figures(tab) == ["30.0 mpg", "10.0¢", "$270.00"]
}

// Asking about the layout moves this test to Chromium, where reading a file takes time.
test "an import's questions wait for their answers in a real browser, and fit a phone" {
  tab = open_with([full(0), full(301, 11, 37), full(680)])
  tab.resize(340, 700)
  import_text(tab, csv_of(log_of([full(0), full(310, 11, 37), after_gap(full(680))])))
  expect tab.is_visible("Skip 1 receipt that you seem to have already?")
  expect not tab.overflows_horizontally(css("dialog"))
  tab.press("escape")
  expect not tab.overflows_horizontally(css("dialog"))
  tab.click("A fill is missing")
  expect figures(tab) == ["27.4 mpg", "12.3¢", "$97.00"]
}

test "a backup doesn't count a receipt again because its reading and its total were corrected" {
  tab = open_with(january(2027))
  file = export(tab)
  correct_fill(tab, 50_600, reading: 50_610, total: "31")
  import_text(tab, file)
  expect figures(tab) == ["30.0 mpg", "10.1¢", "$121.00"]
}

// The ways in which a receipt can get into a log.
type Source = typed | found | sheet | old_export | old_log

// Starts over with fills at 0, 300 and 1,200, whose middle one came from `source`.
fn open_by(source: Source) -> BrowserTab {
  tab = open_with([full(0, 9), after_gap(full(1200, 9))])
  match source {
    :typed => fill_up_on(tab, 300, "2025-01-01")
    :found => {
      tab.click("I found the receipt")
      tab.type(role(:field, "Date"), "2025-01-01")
      enter(tab, "300", "10", "30")
      tab.click("Add fill")
    }
    :sheet => import_text(tab, "{headings}\n2025-01-01,300,10,gallons,30,true")
    :old_export => import_text(tab, "{old_headings}\n2025-01-01,300,10,gallons,30,,,true,false,,")
    :old_log => store_old_log(tab)
  }

  tab
}

test "however a receipt came and was corrected, a backup doesn't add it again, or ask" {
  tab = open_by(each(Source.all))
  (reading, total, date) =
    each((310, "30", "2025-01-01"), (310, "31", "2025-01-01"), (1500, "30", "2025-01-09"))
  file = export(tab)
  tab.reload()
  correct_fill(tab, 300, reading: reading, total: total, date: date)
  corrected = (figures(tab), cells(tab, 2))
  import_text(tab, file)
  expect tab.is_visible("Imported 0 fills. Skipped 3 that you already have.")
  expect (figures(tab), cells(tab, 2)) == corrected and not corrected.1.has("300")
}

test "receipts that are entered separately don't share an id, however alike they are" {
  source = each(Source.all)
  file = export(open_by(source))
  tab = open_by(source)
  correct_fill(tab, 300, reading: 600, total: "31")
  import_text(tab, file)
  if source == :old_log { tab.click("Yes, it's the same car") }
  expect cells(tab, 2) == ["1,200", "600", "300", "0"]
}

test "a backup brings back a deleted receipt, and skips a corrected one without asking" {
  tab = open_with(january(2027))
  file = export(tab)
  correct_fill(tab, 50_600, reading: 50_610, total: "31")
  delete_fill(tab, 50_300)
  import_text(tab, file)
  expect tab.is_visible("Imported 1 fill. Skipped 3 that you already have.")
  expect tab.count(css("dialog")) == 0 and figures(tab) == ["30.0 mpg", "10.1¢", "$121.00"]
}

test "a receipt keeps its id on another device" {
  (laptop, phone) = (open_with(january(2027)), open_tab("/", browser: "phone"))
  import_text(phone, export(laptop))
  correct_fill(phone, 50_600, reading: 50_610, total: "31", date: "2027-01-16")
  fill_up_on(phone, 51_200, "2027-01-29")
  fill_up_on(laptop, 51_500, "2027-02-05")
  import_text(laptop, export(phone))
  expect laptop.is_visible("Imported 1 fill. Skipped 4 that you already have.")
  expect cells(laptop, 2) == ["51,500", "51,200", "50,900", "50,600", "50,300", "50,000"]
  expect figures(laptop) == ["30.0 mpg", "10.0¢", "$180.00"]
}

test "a sheet has no ids, so the page asks about a receipt whose reading was corrected" {
  rows = january(2027).map(fill => "{fill.date},{fill.odometer},10,gallons,30,true")
  sheet = "{headings}\n{rows.join("\n")}"
  tab = open_tab("/")
  import_text(tab, sheet)
  correct_fill(tab, 50_600, reading: 50_610)
  import_text(tab, sheet)
  expect tab.is_visible("Skip 1 receipt that you seem to have already?")
  tab.click("Skip")
  expect cells(tab, 2).size == 4 and figures(tab)[2] == "$120.00"
}

test "a file that has one id twice is refused, with both readings" {
  fills = saved_log(january(2027)).fills
  tab = open_with([full(0)])
  import_text(tab, csv_of(log_of([fills[0], fills[1], Fill { ..fills[2], id: fills[0].id }])))
  expect tab.has_text(
    css(".toast"),
    "the fills at 50,000 mi for My car and 50,600 mi for My car have the same id",
  )
  expect figures(tab)[2] == "$30.00"
}

test "a receipt that's known by its id isn't offered as the twin of another" {
  tab = open_with([full(0), full(300), full(600)])
  file = export(tab)
  correct_fill(tab, 600, reading: 610)
  delete_fill(tab, 300)
  import_text(tab, file)
  expect tab.count(css("dialog")) == 0 and cells(tab, 2) == ["610", "300", "0"]
}
