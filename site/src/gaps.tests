// Deleting receipts and typing them again, around a fill that's known to be missing.
import test_tabs
import ./driver { cells, delete_fill, export, figures, fill_up_on, import_text, open_with }
import ./rules/examples { after_gap, dated }
import ./rules/fill { Fill }

with test_tabs

fn gap_first() -> List<Fill> {
  [after_gap(dated(50_380, "2026-01-08")), dated(50_680, "2026-01-15"), dated(50_980, "2026-01-22")]
}

test "the gap before the first fill stays there when that's retyped, even from a backup" {
  tab = open_with(gap_first())
  delete_fill(tab, 50_380)
  if each(false, true) {
    file = export(tab)
    tab.click("Erase log")
    tab.click("Erase")
    import_text(tab, file)
  }

  fill_up_on(tab, 50_380, "2026-01-08")
  fill_up_on(tab, 50_000, "2026-01-01")
  fill_up_on(tab, 49_700, "2025-12-25")
  expect cells(tab, 5) == ["30.0 mpg", "Left out", "Left out", "30.0 mpg", "Start"]
  expect figures(tab) == ["30.0 mpg", "10.0¢", "$150.00"]
}
