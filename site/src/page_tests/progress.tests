// The status line, the deeper search and Finish it for me.
import test_tabs { BrowserTab, css, open_tab, wait }
import ../examples { Example }
import ../test_support/page_helpers { open_empty, open_sheet, rows, type_at }

with test_tabs

fn progress(tab: BrowserTab) -> List<Text> { tab.texts(css(".progress [role=status] > *")) }

test "the status counts the cells, and follows the table to a contradiction and to the end" {
  tab = open_tab("/")
  expect progress(tab)
    == ["4 typed, 20 forced, 12 empty", "Each empty cell can still go more than one way."]
  type_at(tab, 3, 1, "e")
  expect progress(tab)
    == ["This table can't be finished", "It leads to this: row x has e twice, at x·p and x·x."]
  expect not tab.is_visible("Finish it for me")
  tab.press("y")
  expect progress(tab) == ["Complete: Abelian group", "5 typed, 31 forced"]
}

test "finishing keeps what was typed, and is undone in one step" {
  tab = open_tab("/")
  before = rows(tab)
  tab.click("Finish it for me")
  expect rows(tab)[..3] == before[..3] and progress(tab)[1] == "5 typed, 31 forced"
  tab.click("Undo")
  expect rows(tab) == before
}

test "a loop with an identity and inverses isn't called a group" {
  tab = open_sheet(Example.almost_group.sheet())
  expect progress(tab)[0] == "Complete: Loop"
  tab.click("Associative")
  expect progress(tab)[0] == "This table can't be finished"
}

test "a deeper search takes over, and its deductions go when a cell is cleared" {
  set_time_limit(120s)
  tab = open_empty(12, [:associative, :commutative])
  type_at(tab, 0, 1, "m m m")
  expect progress(tab)[1] == "Looking for more forced cells…"
  wait(1s)
  expect progress(tab)[1] == "Each empty cell can still go more than one way."
  expect rows(tab)[3].starts_with("m .")

  // The second change comes while the search that the first began is still running.
  for key in ["delete", "left", "delete"] { tab.press(key) }
  expect rows(tab)[2].starts_with(". .") and rows(tab)[3].starts_with(". .")
  wait(1s)
  expect rows(tab)[2].starts_with(". .") and rows(tab)[1].starts_with("m .")
}

test "a deeper search's deductions go when their law is unticked" {
  set_time_limit(120s)
  tab = open_empty(12, [:associative, :commutative])
  type_at(tab, 0, 1, "m m m")
  wait(1s)
  tab.click("Commutative")
  expect progress(tab)[0] == "3 typed, 0 forced, 141 empty"
}
