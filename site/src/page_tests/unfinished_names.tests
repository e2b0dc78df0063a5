// When an unfinished name is entered, refused or dropped.
import test_tabs { BrowserTab, css }
import ../algebra/kinds
import ../algebra/operation { Fact }
import ../test_support/listing_helpers { line, list, settle }
import ../test_support/page_helpers { cell, open_named, paste, rows, type_at }

with test_tabs

fn open_empty_clock() -> BrowserTab {
  open_named("0 1 2 3 4 5 6 7 8 9 10 11", ticked: kinds.laws_of(:group))
}

fn typed(tab: BrowserTab) -> List<Text> { tab.texts(css(".is-typed")) }

test "a name that begins another waits for more, and is entered on leaving or dropped by Escape" {
  tab = open_named("1 2 3 4 6 12")
  type_at(tab, 0, 0, "12 1")
  expect tab.texts(css(".unfinished")) == ["1"]
  type_at(tab, 0, 2, "1")
  tab.press("escape")
  tab.press("right")
  expect rows(tab)[0] == "12* 1* . . . ."
}

test "an unfinished name is entered when the table loses the focus, and dropped by Undo" {
  tab = open_named("1 2 3 4 6 12")
  type_at(tab, 0, 0, "1")
  tab.click("All deductions")
  expect rows(tab)[0] == "1* . . . . ."
  type_at(tab, 0, 1, "1")
  tab.press("ctrl+z")
  tab.press("right")
  expect rows(tab)[0] == ". . . . . ."
}

test "a name from the keypad takes the place of an unfinished one, so the list stays" {
  set_time_limit(120s)
  tab = open_empty_clock()
  list(tab)
  type_at(tab, 2, 3, "1")
  tab.click("Enter 11")
  settle(tab)
  expect typed(tab) == ["11"] and line(tab) == "5 ways listed. These are all."
  tab.click("Undo")
  expect typed(tab) == [] and tab.is_disabled("Undo")
}

test "clearing a cell drops an unfinished name, so Undo gives what was there before" {
  set_time_limit(120s)
  tab = open_empty_clock()
  tab.click(cell(2, 3))
  tab.click("Enter 5")
  tab.press("1")
  tab.click("Clear this cell")
  expect tab.texts(cell(2, 3)) == [""]
  tab.click("Undo")
  expect tab.texts(css("#cell-2-3.is-typed")) == ["5"]
}

test "clicking another cell, or going to the keypad by Tab, still enters it" {
  set_time_limit(120s)
  tab = open_empty_clock()
  type_at(tab, 2, 3, "1")
  if each(true, false) { tab.click(cell(4, 4)) } else { tab.press("tab") }
  expect tab.texts(css("#cell-2-3.is-typed")) == ["1"]
}

// This goes by where the part is drawn, as a person does, so it can press one that's disabled.
fn press(tab: BrowserTab, part: Int, by_finger: Bool) {
  whole = tab.bounding_box(css(".keypad"))
  box = tab.bounding_box(css(".keypad > :nth-child({part})"))
  (x, y) = (box.x - whole.x + box.width / 2.0, box.y - whole.y + box.height / 2.0)
  if by_finger {
    tab.finger_down(css(".keypad"), x, y)
    tab.finger_up()
  } else {
    tab.point_at(css(".keypad"), x, y)
    tab.pointer_down()
    tab.pointer_up()
  }
}

// All that shows after each part of the keypad is pressed, and again after an Undo. The parts are
// read off the page, so this covers any that are added.
fn screens(row: Int, column: Int, unfinished: Str, by_finger: Bool) -> List<Text> {
  tab = open_named("1 10 -1", ticked: [:commutative], typed: [Fact(0, 1, 2)])
  var seen = List<Text>()
  for part in 1..=tab.count(css(".keypad > *")) {
    type_at(tab, row, column, unfinished)
    press(tab, part, by_finger)
    seen.push(tab.screen())
    tab.press_in(css("#grid"), "ctrl+z")
    seen.push(tab.screen())
  }

  tab.close()
  seen
}

test "a click or tap anywhere on the keypad does just what it would with no unfinished name" {
  set_time_limit(120s)

  // One of these cells is typed, one is forced and one is empty.
  (row, column) = each((0, 1), (1, 0), (2, 2))
  by_finger = each(false, true)
  usual = screens(row, column, "", by_finger)
  for unfinished in ["1", "-"] { expect screens(row, column, unfinished, by_finger) == usual }
}

// Its first cell is selected, and has 10.
fn open_with_ten() -> BrowserTab {
  tab = open_named("1 10 -1")
  type_at(tab, 0, 0, "10")
  tab
}

test "an unfinished name that's no element's is refused, and only an arrow key still moves on" {
  (key, column) = each(("space", 0), ("enter", 0), ("right", 1))
  tab = open_with_ten()
  tab.press("-")
  tab.press(key)
  expect tab.is_visible("No element is called “-”.") and rows(tab)[0] == "10* . ."
  expect tab.attribute(cell(0, column), "aria-selected") == "true"
}

test "Backspace drops an unfinished name, and only a second one clears the cell" {
  tab = open_with_ten()
  tab.press("1")
  tab.press("backspace")
  expect rows(tab)[0] == "10* . ."
  tab.press("backspace")
  expect rows(tab)[0] == ". . ."
}

test "a paste drops an unfinished name" {
  tab = open_with_ten()
  tab.press("1")
  paste(tab, ". -1")
  expect rows(tab)[0] == "10* -1* ."
  tab.click("Undo")
  expect rows(tab) == ["10* . .", ". . .", ". . ."]
}

test "a refusal stays until Escape, another key, a move or a change to the table" {
  tab = open_with_ten()
  for key in ["-", "tab"] { tab.press(key) }
  tab.click(css(".target"))
  expect tab.is_visible("No element is called “-”.")
  tab.press_in(css("#grid"), each("escape", "1", "right", "space", "ctrl+z"))
  expect not tab.is_visible("No element is called “-”.")
}
