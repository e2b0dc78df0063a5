// The list of ways, on the page.
import json
import test_tabs { becomes_true, css, open_tab, wait }
import ../algebra/kinds
import ../algebra/laws { Law }
import ../algebra/operation
import ../examples { Example }
import ../names
import ../test_support/listing_helpers {
  Copied, copy_list, copy_text, ids, in_way, line, list, mark, open_kind, rows_of, settle,
}
import ../test_support/page_helpers {
  copied_as, open_empty, open_named, open_sheet, paste, rename, rows, type_at,
}

with test_tabs

test "the list is offered just when there's an empty cell and no contradiction" {
  (example, is_offered) =
    each((Example.triangle, true), (Example.impossible, false), (Example.game, false))
  expect open_sheet(example.sheet()).is_visible("List the ways") == is_offered
}

test "the groups of eight are listed in order, and keep the typed cells" {
  set_time_limit(120s)
  tab = open_kind(:group, 8)
  list(tab)
  expect line(tab) == "5 ways listed. These are all."
  expect ids(tab) == [1, 2, 5, 3, 4].map(n => "SmallGroup(8, {n})")
  expect tab.texts(in_way(5, "h3")) == ["Quaternion group Q₈"]
  expect tab.texts(in_way(5, ".holding"))
    == ["Holds: Associative, Identity, Inverses, Latin rows, Latin columns"]

  type_at(tab, 1, 1, "b")
  type_at(tab, 2, 2, "e")
  list(tab)
  expect ids(tab) == [1, 2, 3, 4].map(n => "SmallGroup(8, {n})")
  expect tab.texts(css(".way tbody tr:nth-child(2) td:nth-of-type(2).typed"))
    == ["b", "b", "b", "b"]
  expect tab.texts(css(".way tbody tr:nth-child(3) td:nth-of-type(3).typed"))
    == ["e", "e", "e", "e"]
}

test "with no laws, the first way is a group whose identity is a" {
  tab = open_empty(2, [])
  list(tab)
  expect line(tab) == "10 ways listed. These are all."
  type_at(tab, 0, 0, "a")
  list(tab)
  expect line(tab) == "7 ways listed. These are all."
  expect tab.texts(css(".way h3"))[0] == "Cyclic group C₂"
  expect rows_of(tab, 1) == ["a e", "e a"]
}

test "using a way finishes the table as that one, and is undone in one step" {
  tab = open_kind(:group, 4)
  type_at(tab, 1, 1, "e")
  before = rows(tab)
  list(tab)
  expect tab.texts(css(".way h3")) == ["Cyclic group C₄", "Klein four-group C₂ × C₂"]
  expect rows_of(tab, 1) == ["e a b c", "a e c b", "b c a e", "c b e a"] and rows(tab) == before

  number = each(1, 2)
  chosen = rows_of(tab, number)
  tab.click(in_way(number, "button"))
  expect rows(tab).map(row => row.replace("*", "")) == chosen and rows(tab)[1].starts_with("a e*")
  expect line(tab) == "no list" and tab.is_visible(css("#report")) and tab.is_focused(css("#grid"))
  tab.click("Undo")
  expect rows(tab) == before and line(tab) == "no list"
}

test "listing changes nothing that's saved, and leaves nothing to undo" {
  tab = open_kind(:group, 4)
  list(tab)
  expect tab.is_disabled("Undo") and tab.stored_keys(:unsent) == []
  tab.reload()
  expect line(tab) == "no list"
}

type Change = cleared | replaced | size | law | implied_law | identity | undo | other_tab

test "any change but added products removes the list, whether or not it's done, and for good" {
  set_time_limit(120s)
  tab = open_kind(:group, 4)
  type_at(tab, 1, 1, "e")
  tab.click("List the ways")
  if each(true, false) { settle(tab) }
  expect line(tab) != "no list"

  change = each(Change.all)
  match change {
    :cleared => tab.click("Clear this cell")
    :replaced => type_at(tab, 1, 1, "b")
    :size => tab.click("Add an element")
    :law => tab.click("Commutative")
    :implied_law => tab.click("Latin rows")
    :identity => tab.type("Which element is the identity", "b")
    :undo => tab.click("Undo")
    :other_tab => open_tab("/").click("Clear table")
  }

  expect becomes_true(5ms, () => line(tab) == "no list")
  if change != :other_tab {
    tab.click(if change == :undo { "Redo" } else { "Undo" })
  }

  wait(30s)
  expect line(tab) == "no list"
}

test "renaming only relabels the list" {
  tab = open_kind(:monoid, 3)
  list(tab)
  (said, first) = (line(tab), rows_of(tab, 1))
  expect first == ["e a b", "a b e", "b e a"]
  rename(tab, "0 1 2")
  expect line(tab) == said and rows_of(tab, 1) == ["0 1 2", "1 2 0", "2 0 1"]
}

test "what a stopped search found stays" {
  set_time_limit(120s)
  tab = open_kind(:unital_quasigroup, 12)
  tab.click("List the ways")
  expect becomes_true(1s, () => tab.count(css(".way")) > 0)
  count = tab.count(css(".way"))
  expect line(tab).ends_with(" listed. Still searching…")
  tab.click("Stop")
  wait(30s)
  expect line(tab)
    == "{count.with_noun("way", "ways")} listed. You stopped the search, so there may be others."
  expect tab.count(css(".way")) == count and tab.is_focused(css("#ways"))
}

test "a marked law fails in each way, and ticking it removes the mark for good" {
  set_time_limit(240s)
  tab = open_kind(:group, 12)
  list(tab)
  expect ids(tab) == [2, 5, 1, 3, 4].map(n => "SmallGroup(12, {n})")
  expect Law.all.filter(law => not tab.is_disabled("{law.title} must fail"))
    == [:commutative, :idempotent, :distributive]

  mark(tab, :commutative)
  expect line(tab) == "3 ways listed. These are all."
  expect ids(tab) == [1, 3, 4].map(n => "SmallGroup(12, {n})")
  for number in 1..=3 {
    table = rows_of(tab, number).map(row => names.words_in(row))
    (a, b) = operation.cells(12)
        .map(it => (it.row, it.column))
        .first_where(it => table[it.0][it.1] != table[it.1][it.0])
      else panic("it's commutative")
    (x, y) = (names.usual[a], names.usual[b])
    expect tab.texts(in_way(number, ".failing"))
      == ["Commutative fails: {x}·{y} = {table[a][b]}, but {y}·{x} = {table[b][a]}"]
  }

  tab.click("Commutative")
  expect line(tab) == "no list"
  list(tab)
  expect ids(tab) == [2, 5].map(n => "SmallGroup(12, {n})")
  tab.click("Undo")
  tab.click("List the ways")
  expect not tab.is_checked("Commutative must fail")
}

test "a mark goes when its law becomes implied, and other marks stay until a reload" {
  tab = open_empty(2, [])
  list(tab)
  for law in [Law.identity, :idempotent] { mark(tab, law) }

  // Of the ten, three are idempotent, and the only other that has an identity is the group.
  expect line(tab) == "6 ways listed. These are all."
  expect tab.count(css(".failing")) == 12 and tab.is_disabled("Undo")

  for _ in 0..2 { tab.click("Inverses") }
  list(tab)
  expect not tab.is_checked("Identity must fail") and tab.is_checked("Idempotent must fail")
  expect line(tab) == "7 ways listed. These are all."
  mark(tab, :idempotent)
  expect line(tab) == "10 ways listed. These are all."

  mark(tab, :commutative)
  tab.reload()
  list(tab)
  expect line(tab) == "10 ways listed. These are all."
}

test "an empty list leaves the status line alone" {
  tab = open_kind(:unital_quasigroup, 4)
  before = tab.texts(css(".progress"))
  list(tab)
  mark(tab, :associative)
  expect line(tab) == "0 ways listed. There are none." and tab.count(css(".way")) == 0
  expect tab.texts(css(".progress")) == before
}

test "a mark in the middle of a search starts it again, and keeps nothing that it had found" {
  set_time_limit(120s)
  tab = open_kind(:semigroup, 4)
  tab.click("List the ways")
  expect becomes_true(1s, () => tab.count(css(".way")) > 0) and tab.is_visible("Stop")
  tab.click("Commutative must fail")
  expect line(tab) == "0 ways listed. Still searching…"
  mark(tab, :identity)
  expect line(tab) == "114 ways listed. These are all."
}

test "the copy has the marks and each listed table, in order" {
  tab = open_kind(:unital_quasigroup, 5)
  list(tab)
  mark(tab, :associative)
  copied = copy_list(tab)
  expect copied.complete and copied.must_fail == ["associative"] and copied.structures.size == 5
  for at, it in copied.structures {
    expect not it.is_group and [it.name] == tab.texts(in_way(at + 1, "h3"))
    expect it.table.map(row => row.map(a => it.elements[a]).join(" ")) == rows_of(tab, at + 1)
  }

  tab.click("Remove the last element")
  list(tab)
  expect copy_list(tab) == Copied { complete: true, must_fail: ["associative"], structures: [] }
  for law in [Law.distributive, :inverses] { mark(tab, law) }
  expect copy_list(tab).must_fail == ["associative", "inverses", "distributive"]
}

test "a copy isn't complete if there are more, or the search is running or was stopped" {
  set_time_limit(240s)
  tab = open_kind(:monoid, 5)
  list(tab)
  expect line(tab) == "200 ways listed. There are more than 200." and tab.count(css(".way")) == 200
  expect copy_list(tab) is Copied { complete: false, structures, .. } and structures.size == 200

  tab.click("Commutative must fail")
  expect not copy_list(tab).complete
  tab.click("Stop")
  expect not copy_list(tab).complete
  list(tab)
  expect line(tab) == "150 ways listed. These are all." and copy_list(tab).complete
}

test "a copied structure is the report that the table gets when it's used" {
  set_time_limit(120s)
  tab = open_kind(:group, 4)
  type_at(tab, 1, 1, "e")
  list(tab)
  copied = json.parse(copy_text(tab))
  tab.click(in_way(1, "button"))
  expect json.decode<json.Tree>(copied_as(tab, "JSON"))
    == copied.at("structures").decode<List<json.Tree>>()[0]
}

test "the list is browsed and used by keys alone" {
  tab = open_kind(:semigroup, 2)
  tab.press_in("List the ways", "enter")
  settle(tab)
  expect tab.is_focused(css("#ways"))

  // Copy the list and seven marks come before the five ways.
  for _ in 0..9 { tab.press("tab") }
  for (key, number) in [
    ("up", 1), ("down", 2), ("right", 3), ("end", 5), ("down", 5), ("left", 4), ("alt+left", 4),
    ("home", 1), ("tab", 2),
  ] {
    tab.press(key)
    expect tab.is_focused(in_way(number, "button"))
  }

  chosen = rows_of(tab, 2)
  tab.press("enter")
  expect rows(tab).map(row => row.replace("*", "")) == chosen
}

test "the largest tables and their counterexamples fit a phone" {
  set_time_limit(240s)
  longest = List.filled_by(12, n => "{n}".pad_start(names.max_length, fill: 'x'))
  tab = open_named(longest.join(" "), ticked: kinds.laws_of(:group))
  tab.resize(360, 740)
  tab.click("List the ways")
  mark(tab, :distributive)
  expect tab.count(css(".failing")) == 5 and not tab.overflows_horizontally(css("html"))
  for number in 1..=5 {
    expect not tab.overflows_horizontally(css(".way:nth-of-type({number})"))
  }
}

test "a way that obeys no law says so, and a copy says how many ways it has" {
  tab = open_empty(3, [])
  paste(tab, "a b b\ne e a\ne a .")
  list(tab)
  expect line(tab) == "3 ways listed. These are all."
  expect tab.texts(css(".way h3")) == List.filled(3, Text("Magma of order 3"))
  expect tab.texts(css(".way .holding")) == List.filled(3, Text("None of the eight laws holds."))
  expect copy_list(tab).structures.size == 3 and tab.is_visible("Copied 3 ways.")
}
