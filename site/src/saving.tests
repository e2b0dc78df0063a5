// Ways that a person's table could be lost.
import test_tabs { css, open_tab }
import ./page_helpers { open_empty, rows, type_at }

with test_tabs

test "picking an example in another tab doesn't wipe out the table" {
  tab = open_empty(2, [])
  type_at(tab, 0, 0, "a")
  other = open_tab("/")
  other.click("Examples")
  other.click("Rock, paper, scissors")
  other.close()
  tab.reload()
  expect rows(tab) == ["a* .", ". ."]
}
