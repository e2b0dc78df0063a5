// Follows the worked example in README.md. If this has to change, so does that.
import test_tabs { css, open_tab }
import ../test_support/page_helpers { cell, copied_report, rename, rows, type_at }

with test_tabs

const report_start = """
  Cyclic group C₄
  SmallGroup(4, 1)
  It's a group: 64 triples, the identity and 4 inverses were all checked.

  · | e a b c
  --+--------
  e | e a b c
  a | a e c b
  b | b c a e
  c | c b e a

  Identity: e
  Generated by: b
  Center: \{e, a, b, c}
  """

test "a few typed products give the cyclic group of four, and its report is copied" {
  tab = open_tab("/")
  tab.click("Clear table")
  for _ in 0..2 { tab.click("Remove the last element") }
  rename(tab, "e a b c")
  expect rows(tab) == ["e a b c", "a . . .", "b . . .", "c . . ."]

  type_at(tab, 1, 1, "e")
  expect tab.is_visible("1 typed, 11 forced, 4 empty")
  tab.click(cell(1, 2))
  expect tab.texts(css(".explanation h2")) == ["a·b = c"] and tab.count(css(".cases li")) == 3

  type_at(tab, 2, 2, "c")
  expect tab.is_visible("This table can't be finished")
  expect tab.is_visible("It leads to this: nothing can go in b·a.")
  tab.press("a")
  expect tab.is_visible("Complete: Abelian group")

  tab.click("See the report")
  expect copied_report(tab).starts_with(report_start)
}
