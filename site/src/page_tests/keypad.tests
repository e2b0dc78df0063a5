// The keypad under the table. What it does to an unfinished name is in unfinished_names.tests.
import test_tabs { open_tab }
import ../test_support/page_helpers { cell, marked, rows }

with test_tabs

test "the keypad enters a product, even one that's ruled out, and clears it" {
  tab = open_tab("/")
  tab.click(cell(3, 1))
  expect tab.is_disabled("Clear this cell")
  tab.click("Enter e")
  expect marked(tab, "blamed") == [(3, 1), (3, 3)]
  tab.click("Enter y")
  expect rows(tab)[3] == "x y* z e* p q"
  tab.click("Clear this cell")
  expect rows(tab)[3] == "x . . e* . ."
}
