import test_tabs { BrowserTab, css, role }
import ../driver { fill_up, open_with }
import ../rules/examples { full }

with test_tabs

// There's a fill every 20 days. Twenty stretches make 30 mpg, and the last five go this far.
fn lately(miles: Int) -> BrowserTab {
  open_with(
    List.filled_by(26, i => full(300 * min(i, 20) + miles * max(i - 20, 0), on_day: 20 * i))
  )
}

test "a lasting decline is pointed out, with its size and its cost" {
  tab = lately(270)
  expect tab.texts(css(".decline h2")) == ["Your economy is down 10% from last year"]
  expect tab.has_text(css(".season p"), "5 of your last 5 stretches")
  expect tab.has_text(css(".season p"), "about $15 in 90 days")
  expect tab.texts(css(".season dt"))[0] == "90 days to May 16, 2026"
  expect tab.texts(css(".season dt + dd")) == ["27.0 mpg", "30.0 mpg"]
  expect tab.attribute(css(".season dl > :first-child .bar"), "style") == "width: 90%;"
}

test "a small drop or a gain is no alarm" {
  (miles, wording) = each((291, "3% below"), (300, "level with"), (330, "10% better"))
  tab = lately(miles)
  expect tab.texts(css(".season h2")) == ["No lasting decline from last year"]
  expect tab.has_text(css(".season p"), wording)
}

test "a young log says what a comparison needs" {
  expect open_with([full(0), full(300)]).has_text(css(".season p"), "once you have 3 measured")
}

test "a stretch in question joins the comparison only once it's confirmed" {
  tab = lately(270)
  tab.type(role(:field, "Date"), "2026-05-20")
  fill_up(tab, "7900", "10", "30")
  expect tab.texts(css(".season dt + dd")) == ["27.0 mpg", "30.0 mpg"]
  tab.click("No, that's right")
  expect tab.texts(css(".season dt + dd")) == ["31.7 mpg", "30.0 mpg"]
}

test "a decline is pointed out in a log that's only just over a year old" {
  tab = open_with(
    List.filled_by(57, i => full(300 * min(i, 30) + 240 * max(i - 30, 0), on_day: 7 * i))
  )
  expect tab.texts(css(".season h2")) == ["Your economy is down 20% from last year"]
  expect tab.has_text(css(".season p"), "8 of your last 13 stretches")
  expect tab.has_text(css(".season p"), "nothing to compare 5 of them with")
}

test "a drop that can't be judged isn't called small, brief or over" {
  days = [0, 1, 2, 3, 368, 400, 450]
  tab = open_with(
    List.filled_by(7, i => full(300 * min(i, 3) + 240 * max(i - 3, 0), on_day: days[i]))
  )
  expect tab.texts(css(".season p")) == [
    "You're 20% below the same season last year, but last year's log has nothing to compare 2 of your last 3 stretches with.",
  ]
}
