import test_tabs { css, open_tab }
import ../driver {
  cells, correct_fill, erase_log, export, figures, import_text, open_old_log, open_with,
}
import ../rules/examples { full }

with test_tabs

test "erasing asks first, and can be undone" {
  tab = open_with([full(0), full(300)])
  tab.click("Erase log")
  tab.click("Cancel")
  expect figures(tab)[2] == "$60.00"
  erase_log(tab)
  expect tab.is_visible("Explore a sample log")
  tab.click("Undo last change")
  expect figures(tab)[2] == "$60.00"
}

test "Undo doesn't take back the ids that an older log was exported with" {
  tab = open_old_log()
  correct_fill(tab, 300, reading: 310, total: "31")
  file = export(tab)
  tab.click("Undo last change")
  tab.reload()
  import_text(tab, file)
  expect tab.count(css("dialog")) == 0 and cells(tab, 2) == ["1,200", "300", "0"]
}

test "two tabs that have an older log open export it with the same ids" {
  (first, second) = (open_old_log(), open_tab("/"))
  expect export(first) == export(second)
}
