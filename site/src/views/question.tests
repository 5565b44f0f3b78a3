import test_tabs { BrowserTab, css, open_tab, role }
import ../driver { cells, enter, figures, fill_up, open_with }
import ../rules/examples { full, partial }

with test_tabs

const asking = "Did you forget a fill?"

// Two stretches make 30 mpg, and the third seems to make 60.
fn forgetful() -> BrowserTab {
  open_with([full(0), full(300, on_day: 7), full(600, on_day: 14), full(1200, on_day: 28)])
}

test "the question comes at the pump, as soon as the fill is saved" {
  tab = open_with([full(0), full(300)])
  fill_up(tab, "610", "10", "30")
  expect not tab.is_visible(asking)
  fill_up(tab, "1200", "10", "30")
  expect tab.is_visible(asking)
}

test "a stretch in question counts until that's answered, and the page says so" {
  tab = forgetful()
  expect tab.texts(css("#question p")) == [
    "Jan 15 to Jan 29, 2025: 600 mi on 10.00 gal is 60.0 mpg, and you usually get 30.0. About 10.0 gallons may be missing.",
  ]
  expect figures(tab) == ["40.0 mpg", "7.5¢", "$120.00"]
  expect tab.texts(css(".basis"))[0] == "1,200 mi on 30.00 gal, with 1 stretch in question"
  expect cells(tab, 5)[0] == "Too good? 60.0 mpg"
}

test "a lost receipt leaves the stretch out of economy, but not out of spending" {
  tab = forgetful()
  tab.click("Yes, it's lost")
  expect figures(tab) == ["30.0 mpg", "10.0¢", "$120.00"] and not tab.is_visible(asking)
  tab.click("Undo")
  expect tab.is_visible(asking)
}

test "a confirmed mpg isn't questioned again until its stretch changes" {
  tab = forgetful()
  tab.click("No, that's right")
  tab.reload()
  expect figures(tab)[0] == "40.0 mpg" and not tab.is_visible(asking)
  expect cells(tab, 5)[0] == "60.0 mpg"
  tab.click("Edit the fill at 600 mi")
  tab.click("Delete")
  expect tab.is_visible(asking)
}

test "a receipt that's found has to fit in the stretch, and mends it" {
  tab = forgetful()
  tab.click("Yes, I have the receipt")
  tab.type(role(:field, "Date"), "2025-01-22")
  enter(tab, "1300", "10", "35")
  tab.click("Add fill")
  expect tab.is_visible("The missing fill has to be between 600 mi and 1,200 mi.")
  tab.type(role(:field, "Odometer"), "700")
  tab.click("Partial fill")
  tab.click("Add fill")
  expect figures(tab) == ["30.0 mpg", "10.4¢", "$155.00"] and not tab.is_visible(asking)
}

test "if another fill is still missing, both sides of a found receipt stay out" {
  tab = forgetful()
  tab.click("Yes, I have the receipt")
  tab.type(role(:field, "Date"), "2025-01-22")
  enter(tab, "800", "6", "20")
  tab.click("Another fill is still missing from this stretch")
  tab.click("Add fill")
  expect cells(tab, 5)[..3] == ["Left out", "Left out", "30.0 mpg"]
}

test "fixing a typo answers the question about a forgotten fill" {
  tab = forgetful()
  tab.click("Fix a typo")
  tab.type(role(:field, "Odometer"), "900")
  tab.click("Save changes")
  expect figures(tab)[0] == "30.0 mpg" and not tab.is_visible(asking)
}

test "a double click answers only one of two questions" {
  tab = open_with([full(0), full(300), full(600), full(1200), full(1900)])
  expect tab.is_visible("1 of 2")
  tab.double_click("Yes, it's lost")
  expect cells(tab, 5)[..2] == ["Left out", "Too good? 60.0 mpg"]
}

test "a lost receipt leaves out all of its own stretch, and no later one" {
  tab = open_with([full(0), full(300), partial(600), full(900, 5), full(1200), full(1500)])
  tab.click("Yes, it's lost")

  // The missing fill could be on either side of this one.
  tab.click("Edit the fill at 600 mi")
  tab.click("Filled it up")
  tab.click("Save changes")
  expect cells(tab, 5) == ["30.0 mpg", "30.0 mpg", "Left out", "Left out", "30.0 mpg", "Start"]
}

test "a dialog that was left open doesn't close a gap that another tab has reported since" {
  (first, second) = (forgetful(), open_tab("/"))
  for (tab, reading) in [(first, "1000"), (second, "800")] {
    tab.click("Yes, I have the receipt")
    tab.type(role(:field, "Date"), "2025-01-22")
    enter(tab, reading, "6", "20")
  }

  second.click("Another fill is still missing from this stretch")
  second.click("Add fill")
  first.click("Add fill")
  expect cells(second, 5)[..3] == ["Left out", "Left out", "30.0 mpg"]
  expect first.has_text(css("dialog .alert"), "That stretch has changed")
}

test "one poor tank casts no doubt on a young log" {
  tab = open_with([full(50_000), full(50_300), full(50_600), full(50_820)])
  expect cells(tab, 5) == ["22.0 mpg", "30.0 mpg", "30.0 mpg", "Start"]
  expect not tab.is_visible(asking)
}

test "two forgotten fills in a young log are both questioned" {
  tab = open_with([full(50_000), full(50_300), full(50_900), full(51_500)])
  expect cells(tab, 5) == ["Too good? 60.0 mpg", "Too good? 60.0 mpg", "30.0 mpg", "Start"]
  expect tab.has_text(css("#question p"), "you usually get 45.0.")
}
