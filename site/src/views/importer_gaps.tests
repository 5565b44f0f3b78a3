// Importing a file that has gaps: which come in unasked, and which the page asks about.
import test_tabs { css }
import ../driver {
  answer_if_asked, cells, correct_fill, delete_fill, erase_log, export, figures, fill_up_on,
  import_text, open_with, saved_log,
}
import ../rules/examples { after_gap, csv_of, day, full, january_and_gap, log_of, partial, rows_in }
import ../rules/fill { Fill }

with test_tabs

test "a gap that was reported on another device can be imported" {
  tab = open_with([full(0), full(300), full(680)])
  import_text(tab, csv_of(log_of([full(0), full(300), after_gap(full(680))])))
  answer_if_asked(tab, "A fill is missing")
  expect cells(tab, 5) == ["Left out", "30.0 mpg", "Start"] and figures(tab)[0] == "30.0 mpg"
}

test "wherever a file's gap is, the driver can have it, and keeps his own" {
  // The file may begin with the fill after its gap, and that may be a partial one.
  (first, gap) = (each(0, 2), each(2, 3, 4))
  fills = [full(0), after_gap(full(300)), partial(450), full(600), partial(750)]
  var marked = copy fills
  marked[gap].follows_gap = true
  tab = open_with(fills)
  import_text(tab, csv_of(log_of(marked[first..])))
  answer_if_asked(tab, "A fill is missing")
  tab.click("Export")
  expect rows_in(tab.downloads()[0].text(), day(0)) == rows_in(csv_of(saved_log(marked)), day(0))
}

test "an old backup reopens a gap only after a yes, and then all of it" {
  (answer, shown) = each(("My log is right", "30.0 mpg"), ("A fill is missing", "Left out"))
  tab = open_with([full(0), full(300), full(600), full(900)])
  import_text(tab, csv_of(log_of([full(0), full(300), after_gap(full(900))])))
  expect tab.has_text(css("dialog"), "you missed a fill before 900 mi.")
  tab.click(answer)
  expect cells(tab, 5) == [shown, shown, "30.0 mpg", "Start"]
}

test "a file's gap is asked about where the log now has its receipt" {
  tab = open_with([full(0), full(300), full(680)])
  correct_fill(tab, 680, reading: 690, total: "31")
  import_text(tab, csv_of(saved_log([full(0), full(300), after_gap(full(680))])))
  expect tab.has_text(css("dialog"), "you missed a fill before 690 mi.")
  tab.click("A fill is missing")
  expect cells(tab, 5) == ["Left out", "30.0 mpg", "Start"] and figures(tab)[2] == "$91.00"
}

test "a gap that's waiting outlasts an export, an erased log and an import" {
  tab = open_with(january_and_gap(2027))
  delete_fill(tab, 51_280)
  file = export(tab)
  erase_log(tab)
  import_text(tab, file)
  expect tab.count(css("dialog")) == 0 and cells(tab, 2).size == 4 and figures(tab)[2] == "$120.00"
  tab.reload()
  fill_up_on(tab, 51_280, "2027-02-05")
  expect cells(tab, 5)[0] == "Left out" and figures(tab) == ["30.0 mpg", "10.0¢", "$150.00"]
}

// The export of a log of these fills, once those at `deleted` have gone.
fn export_without(fills: [Fill], deleted: [Int]) -> Text {
  tab = open_with(fills)
  for reading in deleted { delete_fill(tab, reading) }
  export(tab)
}

test "a waiting gap is asked about if the log has its fill, and then reaches just as far" {
  (answer, shown) = each(("My log is right", "30.0 mpg"), ("A fill is missing", "Left out"))
  file = export_without([full(0), full(310), after_gap(full(900))], [900])
  tab = open_with([full(0), full(310), full(600)])
  correct_fill(tab, 310, reading: 300)
  import_text(tab, file)
  expect tab.has_text(css("dialog"), "you missed a fill after 300 mi.")
  tab.click(answer)
  for reading in [900, 1200] { fill_up_on(tab, reading, "2025-01-01") }
  expect cells(tab, 5) == ["30.0 mpg", shown, shown, "30.0 mpg", "Start"]
}

test "a gap before a file's oldest fill is asked about, whether or not it had a fill before it" {
  (deleted, shown) = each((List.filled(1, 300), "Left out"), (List<Int>(), "30.0 mpg"))
  file = export_without(deleted.map(it => full(it)) + [after_gap(full(900))], deleted)
  tab = open_with([full(900)])
  import_text(tab, file)
  expect tab.has_text(css("dialog"), "you missed a fill before 900 mi.")
  tab.click("A fill is missing")
  for reading in [600, 300, 0] { fill_up_on(tab, reading, "2025-01-01") }
  expect cells(tab, 5) == ["Left out", shown, "30.0 mpg", "Start"]
}

test "a waiting gap comes in unasked with a fill that's new to the log" {
  file = export_without([full(0, 9), after_gap(full(600))], [600])
  tab = open_with([full(300), full(600), full(900)])
  import_text(tab, file)
  tab.click("Yes, it's the same car")
  expect tab.count(css("dialog")) == 0
  expect cells(tab, 5) == ["30.0 mpg", "Left out", "Left out", "Start"]
}
