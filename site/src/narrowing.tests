// How the list of ways follows what's typed, on the page.
import test_tabs { BrowserTab, becomes_true, css, open_tab, wait }
import ./listing_helpers { copy_list, ids, in_way, line, list, mark, open_kind, rows_of, settle }
import ./page_helpers { cell, rows, type_at }

with test_tabs

fn tables(tab: BrowserTab) -> List<List<Text>> {
  List.filled_by(tab.count(css(".way")), at => rows_of(tab, at + 1))
}

// What each entry has in one cell. The last part of a selector can narrow that down.
fn products_at(tab: BrowserTab, row: Int, column: Int, only: Str = "") -> List<Text> {
  tab.texts(css(".way tbody tr:nth-child({row + 1}) td:nth-of-type({column + 1}){only}"))
}

fn list_groups_with_order_four() -> BrowserTab {
  tab = open_kind(:group, 8)
  type_at(tab, 1, 1, "b")
  type_at(tab, 2, 2, "e")
  list(tab)
  expect ids(tab) == [1, 2, 3, 4].map(n => "SmallGroup(8, {n})")
  tab
}

fn list_groups_of_four() -> BrowserTab {
  tab = open_kind(:group, 4)
  type_at(tab, 1, 1, "e")
  list(tab)
  expect line(tab) == "2 ways listed. These are all."
  tab
}

test "the entries that have a new product stay as they were, and the line and the copy follow" {
  set_time_limit(120s)
  tab = list_groups_with_order_four()
  before = tables(tab)
  type_at(tab, 3, 3, "e")
  expect tables(tab) == before[1..3]
  settle(tab)
  expect ids(tab) == ["SmallGroup(8, 2)", "SmallGroup(8, 3)"] and tables(tab) == before[1..3]
  expect line(tab) == "2 ways listed. These are all." and tab.is_focused(css("#grid"))
  expect products_at(tab, 3, 3, only: ".typed") == ["e", "e"]

  copied = copy_list(tab)
  expect copied.complete
  expect copied.structures.map(it => it.table.map(row => row.map(a => it.elements[a]).join(" ")))
    == before[1..3]
}

test "a way that's used from a narrowed list gives the rows that it showed" {
  set_time_limit(120s)
  tab = list_groups_with_order_four()
  type_at(tab, 4, 4, "a")
  settle(tab)
  expect tab.texts(css(".way h3")) == ["Cyclic group C₈"]
  (before, chosen) = (rows(tab), rows_of(tab, 1))
  tab.click("Use this one")
  expect rows(tab).map(row => row.replace("*", "")) == chosen and line(tab) == "no list"
  tab.click("Undo")
  expect rows(tab) == before and tab.count(css(".is-typed")) == 3 and line(tab) == "no list"
}

test "the keypad narrows the list, and undoing that removes it" {
  tab = open_kind(:monoid, 3)
  list(tab)
  expect line(tab) == "7 ways listed. These are all."
  tab.click(cell(2, 2))
  tab.click("Enter a")
  settle(tab)
  expect tables(tab)
    == [["e a b", "a b e", "b e a"], ["e a b", "a a a", "b a a"], ["e a b", "a a b", "b b a"]]
  tab.click("Undo")
  expect line(tab) == "no list"
}

test "a mark stays as the list is narrowed, even to nothing" {
  tab = open_kind(:semigroup, 2)
  list(tab)
  mark(tab, :commutative)
  expect line(tab) == "2 ways listed. These are all."
  if each(true, false) {
    type_at(tab, 0, 1, "e")
    settle(tab)
    expect tables(tab) == [["e e", "a a"]]
    expect tab.texts(css(".failing")) == ["Commutative fails: e·a = e, but a·e = a"]
  } else {
    type_at(tab, 0, 0, "a")
    settle(tab)
    expect line(tab) == "0 ways listed. There are none." and not tab.is_visible("Contradiction")
  }

  expect tab.is_checked("Commutative must fail")
}

test "pasted cells show as typed in each entry, and clearing one removes the list" {
  set_time_limit(120s)
  tab = open_kind(:group, 8)
  list(tab)
  before = tables(tab)
  tab.click(cell(1, 1))
  tab.paste(css("#grid"), "e c b f d h g")
  expect line(tab) == "5 ways listed. These are all." and tables(tab) == before
  for number in 1..=5 {
    expect tab.texts(in_way(number, "td.typed")).join(" ") == "e c b f d h g"
    expect tab.count(in_way(number, "tr:nth-child(2) td.typed")) == 7
  }

  tab.press("delete")
  expect line(tab) == "no list"
}

test "a forced product keeps the list, and one that completes the table removes it" {
  tab = list_groups_of_four()
  before = tables(tab)
  type_at(tab, 1, 2, "c")
  expect line(tab) == "2 ways listed. These are all." and tables(tab) == before
  type_at(tab, 2, 2, "a")
  expect line(tab) == "no list" and tab.is_visible(css("#report"))
}

test "a contradiction removes the list for good" {
  tab = list_groups_of_four()
  type_at(tab, 2, 2, "b")
  expect line(tab) == "no list" and tab.is_visible("Contradiction")
  tab.click("Undo")
  wait(30s)
  expect line(tab) == "no list"
}

test "a search that's running goes on, and shows only tables that have the new product" {
  set_time_limit(240s)
  tab = open_kind(:semigroup, 12)
  tab.click("List the ways")
  tab.click("Commutative must fail")
  expect becomes_true(1s, () => tab.count(css(".way")) > 0)
  type_at(tab, 1, 1, "b")
  expect line(tab).ends_with(" listed. Still searching…")
  always(
    () => line(tab) != "no list" and products_at(tab, 1, 1).all(it => it == "b"),
    () => expect becomes_true(10s, () => tab.count(css(".way")) >= 20),
  )
}
