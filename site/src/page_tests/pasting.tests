// Pasting a block of products into the table.
import test_tabs { BrowserTab }
import ../test_support/listing_helpers { line, list }
import ../test_support/page_helpers { open_empty, open_named, paste, paste_at, rows }

with test_tabs

fn expect_refused(tab: BrowserTab, text: Str) {
  before = (rows(tab), line(tab), tab.is_disabled("Undo"))
  paste_at(tab, 0, 0, text)
  expect tab.is_visible(
    "Nothing was pasted: the rows aren't all the same length. Put a dot in each cell to skip."
  )
  expect (rows(tab), line(tab), tab.is_disabled("Undo")) == before
}

test "a pasted block goes in as one step, or not at all" {
  tab = open_empty(3, [])
  paste_at(tab, 1, 1, "a b\ne w")
  expect tab.is_visible("Nothing was pasted: no element is called “w”.") and tab.is_disabled("Undo")
  paste(tab, "a b\ne .")
  expect rows(tab) == [". . .", ". a* b*", ". e* ."]
  tab.click("Undo")
  expect rows(tab) == [". . .", ". . .", ". . ."]
}

test "half of a table is refused if its rows are uneven, and the list stays" {
  set_time_limit(120s)
  tab = open_named("0 1 2", ticked: [:commutative])
  list(tab)
  for text in ["0 1 2\n  1 2\n    2", "0\n1 1\n2 2 2", "0, 1, 2\n1, 2\n2", "[[0,1,2],[1,2],[2]]"] {
    expect_refused(tab, text)
  }
}

test "it goes in if dots, commas or tabs keep its cells in their places" {
  tab = open_named("0 1 2", ticked: [:commutative])
  paste_at(tab, 0, 0, each("0 1 2\n. 1 2\n. . 2", "0,1,2\n,1,2\n,,2", "0\t1\t2\n\t1\t2\n\t\t2"))
  expect tab.is_visible("Complete: Semilattice") and tab.is_visible("6 typed, 3 forced")
  expect rows(tab) == ["0* 1* 2*", "1 1* 2*", "2 2 2*"]
}

test "a whole table may have empty lines, but a missing cell or row can't overwrite it" {
  tab = open_empty(3, [])
  paste_at(tab, 0, 0, "\ne a b\n\na b e\n\nb e a")
  expect tab.is_visible("Complete: Abelian group")
  expect_refused(tab, each("e a b\na   e\nb e a", "e a b\n\nb e a"))
  expect rows(tab) == ["e* a* b*", "a* b* e*", "b* e* a*"]
  tab.click("Undo")
  expect rows(tab) == [". . .", ". . .", ". . ."]
}

fn rows_after(text: Str) -> List<Text> {
  tab = open_empty(3, [])
  paste_at(tab, 0, 0, text)
  rows(tab)
}

test "an empty line in a single column skips a cell" {
  expect rows_after("a\n\nb") == ["a* . .", ". . .", "b* . ."]
}

test "rows with tabs may be uneven" {
  expect rows_after("e\na\tb") == ["e* . .", "a* b* .", ". . ."]
}

test "a space never skips a cell" {
  expect rows_after("e   b\na   e") == ["e* b* .", "a* e* .", ". . ."]
}

test "a comma after a row that isn't full is an empty cell, which has to fit too" {
  expect rows_after("e,a,\na,b,") == ["e* a* .", "a* b* .", ". . ."]
  tab = open_empty(3, [])
  paste_at(tab, 0, 1, "e,a,\na,b,")
  expect tab.is_visible("Nothing was pasted: a block of 2 by 3 doesn't fit here.")
}

test "a whole table with closing commas goes in, whichever cell is selected" {
  tab = open_empty(3, [])
  paste_at(tab, 2, 2, "e,a,b,\na,b,e,\nb,e,a,")
  expect tab.is_visible("Complete: Abelian group")
}

test "an empty line between rows with tabs skips a row" {
  expect rows_after("e\ta\n\nb\te") == ["e* a* .", ". . .", "b* e* ."]
}

test "a paste that's refused says why, and leaves nothing to undo" {
  (text, reason) = each(
    ("x = [[e, a], [a, e]]", "Nothing was pasted: some of it isn't inside a row's brackets."),
    (". .\n. .", "There were no products to paste."),
    ("e a b e\nw w w w", "Nothing was pasted: a block of 2 by 4 doesn't fit here."),
  )
  tab = open_empty(3, [])
  paste_at(tab, 0, 0, text)
  expect tab.is_visible(reason)
  expect rows(tab) == [". . .", ". . .", ". . ."] and tab.is_disabled("Undo")
}
