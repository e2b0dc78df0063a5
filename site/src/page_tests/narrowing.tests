// How the list of ways follows what's typed, on the page.
import test_tabs { BrowserTab, becomes_true, css, open_tab, wait }
import ../test_support/listing_helpers {
  copy_list, ids, in_way, line, list, mark, open_kind, rows_of, settle,
}
import ../test_support/page_helpers { cell, paste, paste_at, rename, rows, type_at }

with test_tabs

fn tables(tab: BrowserTab) -> List<List<Text>> {
  List.filled_by(tab.count(css(".way")), at => rows_of(tab, at + 1))
}

// What each entry has in one cell. The last part of a selector can narrow that down.
fn products_at(tab: BrowserTab, row: Int, column: Int, only: Str = "") -> List<Text> {
  tab.texts(css(".way tbody tr:nth-child({row + 1}) td:nth-of-type({column + 1}){only}"))
}

fn list_groups_with_order_four() -> BrowserTab {
  tab = open_kind(:group, 8)
  type_at(tab, 1, 1, "b")
  type_at(tab, 2, 2, "e")
  list(tab)
  expect ids(tab) == [1, 2, 3, 4].map(n => "SmallGroup(8, {n})")
  tab
}

fn list_groups_of_four() -> BrowserTab {
  tab = open_kind(:group, 4)
  type_at(tab, 1, 1, "e")
  list(tab)
  expect line(tab) == "2 ways listed. These are all."
  tab
}

test "the entries that have a new product stay as they were, and the line and the copy follow" {
  set_time_limit(120s)
  tab = list_groups_with_order_four()
  before = tables(tab)
  type_at(tab, 3, 3, "e")
  expect tables(tab) == before[1..3]
  settle(tab)
  expect ids(tab) == ["SmallGroup(8, 2)", "SmallGroup(8, 3)"] and tables(tab) == before[1..3]
  expect line(tab) == "2 ways listed. These are all." and tab.is_focused(css("#grid"))
  expect products_at(tab, 3, 3, only: ".typed") == ["e", "e"]

  copied = copy_list(tab)
  expect copied.complete
  expect copied.structures.map(it => it.table.map(row => row.map(a => it.elements[a]).join(" ")))
    == before[1..3]
}

test "a way that's used from a narrowed list gives the rows that it showed" {
  set_time_limit(120s)
  tab = list_groups_with_order_four()
  type_at(tab, 4, 4, "a")
  settle(tab)
  expect tab.texts(css(".way h3")) == ["Cyclic group C₈"]
  (before, chosen) = (rows(tab), rows_of(tab, 1))
  tab.click("Use this one")
  expect rows(tab).map(row => row.replace("*", "")) == chosen and line(tab) == "no list"
  tab.click("Undo")
  expect rows(tab) == before and tab.count(css(".is-typed")) == 3 and line(tab) == "no list"
}

test "the keypad narrows the list, and undoing that removes it" {
  tab = open_kind(:monoid, 3)
  list(tab)
  expect line(tab) == "7 ways listed. These are all."
  tab.click(cell(2, 2))
  tab.click("Enter a")
  settle(tab)
  expect tables(tab)
    == [["e a b", "a b e", "b e a"], ["e a b", "a a a", "b a a"], ["e a b", "a a b", "b b a"]]
  tab.click("Undo")
  expect line(tab) == "no list"
}

test "a mark stays as the list is narrowed, even to nothing" {
  tab = open_kind(:semigroup, 2)
  list(tab)
  mark(tab, :commutative)
  expect line(tab) == "2 ways listed. These are all."
  if each(true, false) {
    type_at(tab, 0, 1, "e")
    settle(tab)
    expect tables(tab) == [["e e", "a a"]]
    expect tab.texts(css(".failing")) == ["Commutative fails: e·a = e, but a·e = a"]
  } else {
    type_at(tab, 0, 0, "a")
    settle(tab)
    expect line(tab) == "0 ways listed. There are none." and not tab.is_visible("Contradiction")
  }

  expect tab.is_checked("Commutative must fail")
}

test "pasted cells show as typed in each entry, and clearing one removes the list" {
  set_time_limit(120s)
  tab = open_kind(:group, 8)
  list(tab)
  before = tables(tab)
  paste_at(tab, 1, 1, "e c b f d h g")
  expect line(tab) == "5 ways listed. These are all." and tables(tab) == before
  for number in 1..=5 {
    expect tab.texts(in_way(number, "td.typed")).join(" ") == "e c b f d h g"
    expect tab.count(in_way(number, "tr:nth-child(2) td.typed")) == 7
  }

  tab.press("delete")
  expect line(tab) == "no list"
}

test "a forced product keeps the list, and one that completes the table removes it" {
  tab = list_groups_of_four()
  before = tables(tab)
  type_at(tab, 1, 2, "c")
  expect line(tab) == "2 ways listed. These are all." and tables(tab) == before
  type_at(tab, 2, 2, "a")
  expect line(tab) == "no list" and tab.is_visible(css("#report"))
}

test "a contradiction removes the list for good" {
  tab = list_groups_of_four()
  type_at(tab, 2, 2, "b")
  expect line(tab) == "no list" and tab.is_visible("Contradiction")
  tab.click("Undo")
  wait(30s)
  expect line(tab) == "no list"
}

test "a search that's running goes on, and shows only tables that have the new product" {
  set_time_limit(240s)
  tab = open_kind(:semigroup, 12)
  tab.click("List the ways")
  tab.click("Commutative must fail")
  expect becomes_true(1s, () => tab.count(css(".way")) > 0)
  type_at(tab, 1, 1, "b")
  expect line(tab).ends_with(" listed. Still searching…")
  always(
    () => line(tab) != "no list" and products_at(tab, 1, 1).all(it => it == "b"),
    () => expect becomes_true(10s, () => tab.count(css(".way")) >= 20),
  )
}

type Source = undo | redo | other_tab | other_tab_while_hidden

test "products narrow the list however they come" {
  tab = open_kind(:monoid, 3)
  source = each(Source.all)
  if source is :undo | :redo {
    type_at(tab, 2, 2, "a")
    tab.click(if source == :undo { "Clear this cell" } else { "Undo" })
  }

  list(tab)
  expect line(tab) == "7 ways listed. These are all."
  kept = tables(tab).filter(it => it[2].ends_with("a"))
  if source == :other_tab_while_hidden { tab.hide() }
  match source {
    :undo => tab.press("ctrl+z")
    :redo => tab.press("ctrl+y")
    else => type_at(open_tab("/"), 2, 2, "a")
  }

  tab.show()
  expect becomes_true(1s, () => line(tab) == "3 ways listed. These are all.")
  expect products_at(tab, 2, 2, only: ".typed") == ["a", "a", "a"]
  expect tables(tab).filter(it => kept.has(it)) == kept and tab.is_focused(css("#ways"))
}

test "a paste that replaces one cell removes the list, though it adds others" {
  tab = open_kind(:magma, 2)
  type_at(tab, 0, 0, "e")
  list(tab)
  paste(tab, "a a")
  expect rows(tab) == ["a* a*", ". ."] and line(tab) == "no list"
}

test "a search that was stopped stays stopped" {
  set_time_limit(120s)
  tab = open_kind(:semigroup, 3)
  tab.click("List the ways")
  expect becomes_true(1s, () => tab.count(css(".way")) > 0)
  tab.click("Stop")
  before = tables(tab)
  kept = before.filter(it => it[2].ends_with("e"))
  expect 1 < kept.size < before.size

  type_at(tab, 2, 2, "e")
  expect not tab.is_visible("Stop")
  wait(30s)
  expect line(tab) == "{kept.size} ways listed. You stopped the search, so there may be others."
  expect tables(tab) == kept and not copy_list(tab).complete
}

test "a narrowed search isn't cut short by the first one's clock" {
  tab = open_kind(:monoid, 3)
  tab.click("List the ways")
  wait(28s - 1ms)
  type_at(tab, 2, 2, "a")
  settle(tab)
  expect line(tab) == "3 ways listed. These are all."
}

test "a name that goes in as an entry is pressed is never overwritten by that entry" {
  tab = open_kind(:semigroup, 2)
  rename(tab, "1 10")
  list(tab)
  (chosen, is_kept) = each((["1 10", "10 1"], true), (["1 1", "10 10"], false))
  number = (tables(tab).find_where(it => it[0] == chosen[0] and it[1] == chosen[1]) else never) + 1
  type_at(tab, 1, 1, "1")
  expect tab.texts(css(".unfinished")) == ["1"]
  tab.click(in_way(number, "button"))
  expect rows(tab)[1].ends_with(" 1*") and tab.is_visible(css("#report")) == is_kept
}

test "a copy of the narrowed list replaces one that's still being written" {
  tab = open_kind(:monoid, 3)
  list(tab)
  tab.click("Copy the list")
  type_at(tab, 2, 2, "a")
  shown = tab.count(css(".way"))
  expect tab.copied() is none and shown < 7
  expect copy_list(tab).structures.size == shown
}

test "asking again, or changing a mark, gives the same list as if it had never been narrowed" {
  tab = open_kind(:monoid, 3)
  list(tab)
  type_at(tab, 1, 1, "a")
  settle(tab)
  narrowed = tables(tab)
  if each(true, false) {
    list(tab)
  } else {
    for _ in 0..2 { mark(tab, :commutative) }
  }

  afresh = tables(tab)
  tab.reload()
  list(tab)
  expect tables(tab) == afresh and afresh != narrowed
}

// In a semigroup of six, the quick search leaves each of these unsettled after the fourth product.
test "the list goes when the deeper search decides the table, unless it was asked for since" {
  set_time_limit(120s)
  (typed, title) = each(
    ([(0, 1, "b"), (4, 0, "f"), (5, 5, "e"), (2, 1, "d")], "Complete: "),
    ([(4, 3, "b"), (3, 4, "a"), (0, 0, "f"), (5, 1, "c")], "This table can't be finished"),
  )
  tab = open_kind(:semigroup, 6)
  for at, (row, column, name) in typed {
    if at == 3 { list(tab) }
    type_at(tab, row, column, name)
  }

  expect tab.is_visible("Looking for more forced cells…") and line(tab) != "no list"
  is_asked_again = each(true, false)
  if is_asked_again { tab.click("List the ways") }
  wait(1s)
  expect tab.texts(css(".progress b"))[0].starts_with(title)
  expect (line(tab) != "no list") == is_asked_again
  tab.click("Undo")
  expect line(tab) == "no list"
}

test "typing leaves the page where it was, and the focus in the table" {
  tab = open_kind(:monoid, 3)
  tab.resize(390, 700)
  tab.set_reduced_motion(true)
  list(tab)

  // Listing scrolled down, so this goes back to the top.
  tab.hover(css("h1"))
  tab.click(cell(2, 2))
  before = tab.bounding_box(css("#grid")).y
  tab.press("a")
  settle(tab)
  expect line(tab) == "3 ways listed. These are all." and tab.is_focused(css("#grid"))
  expect tab.bounding_box(css("#grid")).y == before and tab.bounding_box(css("#ways")).y > 700.0
}

test "an entry keeps the focus as those before it leave" {
  tab = open_kind(:semigroup, 2)
  list(tab)
  chosen: List<Text> = ["e e", "a a"]
  number = (tables(tab).find(chosen) else panic("it isn't listed")) + 1
  tab.focus(in_way(number, "button"))
  type_at(open_tab("/"), 0, 1, "e")
  expect becomes_true(1s, () => tab.count(css("#grid .is-typed")) == 1)
  settle(tab)
  later = (tables(tab).find(chosen) else panic("it was lost")) + 1
  expect later < number and tab.is_focused(in_way(later, "button"))
}
