import test_tabs { css, wait }
import ../driver { open_with }
import ../rules/examples { after_gap, full, partial }

with test_tabs

test "every receipt is in its month and in its share" {
  tab = open_with([
    full(0, paid: 10),
    full(300, paid: 20, on_day: 40),
    after_gap(full(900, paid: 32, on_day: 370)),
    partial(1000, paid: 48, on_day: 371),
  ])
  expect tab.texts(css(".shares dd")) == ["$10.00", "$20.00", "$32.00", "$48.00", "$110.00"]
  expect tab.texts(css(".year-total")) == ["$100.00 in the 12 months to January 2026"]
  expect tab.texts(css(".months span")) == ["$20", "$80"]
  expect tab.attribute(css(".months li:first-child"), "data-tip") == "February 2025: $20.00"
  expect tab.attribute(css(".months li:first-child .bar"), "style") == "height: 25%;"
  tab.click("Earlier months")
  expect tab.texts(css(".year-total")) == ["$10.00 in the 12 months to January 2025"]
  expect tab.is_disabled("Earlier months")
}

test "free fuel can be charted" {
  expect open_with([full(0, paid: 0), full(300, paid: 0)]).texts(css(".months span")) == ["$0"]
}

test "a month's exact total can be read with the keyboard" {
  tab = open_with([full(0, paid: 10), full(300, paid: 20.45, on_day: 40), full(600, on_day: 370)])
  tab.focus("Earlier months")
  tab.press("tab")
  wait(1s)
  expect tab.is_visible("February 2025: $20.45")
}
