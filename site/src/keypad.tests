// What the keypad does with a name that's been begun and not finished.
import test_tabs { BrowserTab, css }
import ./examples { Example }
import ./listing_helpers { line, list, settle }
import ./page_helpers { cell, open_sheet, type_at }

with test_tabs

// It's a group with the names 0 to 11, and 0 as the identity.
fn open_empty_clock() -> BrowserTab {
  var sheet = Example.clock.sheet()
  sheet.clear_all()
  open_sheet(sheet)
}

fn typed(tab: BrowserTab) -> List<Text> { tab.texts(css(".is-typed")) }

test "a name from the keypad takes the place of an unfinished one, so the list stays" {
  set_time_limit(120s)
  tab = open_empty_clock()
  list(tab)
  type_at(tab, 2, 3, "1")
  tab.click("Enter 11")
  settle(tab)
  expect typed(tab) == ["11"] and line(tab) == "5 ways listed. These are all."
  tab.click("Undo")
  expect typed(tab) == [] and tab.is_disabled("Undo")
}

test "clearing a cell drops an unfinished name, so Undo gives what was there before" {
  set_time_limit(120s)
  tab = open_empty_clock()
  tab.click(cell(2, 3))
  tab.click("Enter 5")
  tab.press("1")
  tab.click("Clear this cell")
  expect tab.texts(cell(2, 3)) == [""]
  tab.click("Undo")
  expect tab.texts(css("#cell-2-3.is-typed")) == ["5"]
}

test "clicking another cell, or going to the keypad by Tab, still enters it" {
  set_time_limit(120s)
  tab = open_empty_clock()
  type_at(tab, 2, 3, "1")
  if each(true, false) { tab.click(cell(4, 4)) } else { tab.press("tab") }
  expect tab.texts(css("#cell-2-3.is-typed")) == ["1"]
}
