// The panel that sets the table's size, names and laws.
import test_tabs { css }
import ../test_support/page_helpers { cell, names_field, open_empty, rows, type_at }

with test_tabs

test "ticking a law fills its cells, and unticking it empties them" {
  tab = open_empty(3, [])
  tab.click("Identity")
  expect rows(tab) == ["e a b", "a . .", "b . ."]
  tab.type("Which element is the identity", "b")
  expect rows(tab) == [". . e", ". . a", "e a b"]
  tab.click("Identity")
  expect rows(tab) == [". . .", ". . .", ". . ."]
}

test "a preset ticks its laws, and those that come with them are marked" {
  tab = open_empty(3, [:idempotent])
  tab.click("Custom")
  tab.click("Group")
  expect tab.is_checked("Inverses") and not tab.is_checked("Idempotent")
  expect tab.texts(css(".law:has(.badge) b")) == ["Latin rows", "Latin columns"]
  expect rows(tab) == ["e a b", "a b e", "b e a"]
}

test "removing an element says what was lost, and Undo brings it back" {
  tab = open_empty(3, [])
  type_at(tab, 0, 0, "a b")
  type_at(tab, 2, 2, "e")
  tab.click("Remove the last element")
  expect tab.is_visible("That also cleared 2 typed cells. You can undo it.")
  expect rows(tab) == ["a* .", ". ."]
  expect tab.attribute(cell(1, 1), "aria-selected") == "true"
  tab.press("ctrl+z")
  expect rows(tab) == ["a* b* .", ". . .", ". . e*"]
  tab.click("Redo")
  expect rows(tab) == ["a* .", ". ."] and tab.is_disabled("Redo")
}

test "a table has from one to twelve elements" {
  expect open_empty(1, []).is_disabled("Remove the last element")
  tab = open_empty(11, [])
  tab.click("Add an element")
  expect tab.count(css("#grid td")) == 144 and tab.is_disabled("Add an element")
}

test "renaming refuses bad names, forgets a canceled edit, and keeps the products" {
  tab = open_empty(2, [])
  type_at(tab, 0, 1, "a")
  tab.click("Rename")
  tab.type(names_field, "0")
  expect tab.is_visible("Give 2 names. So far you have 1.")
  tab.type(names_field, "0 0")
  tab.press("enter")
  expect tab.is_visible("Two elements are called “0”.") and tab.is_disabled("Save names")
  tab.click("Cancel")
  tab.click("Rename")
  expect tab.value(names_field) == "e a"
  tab.type(names_field, "even, odd")
  tab.click("Save names")
  expect rows(tab) == [". odd*", ". ."]
}

test "renaming refuses names that can't be seen, or told apart" {
  tab = open_empty(2, [])
  tab.click("Rename")
  tab.type(names_field, each("\u{e9} e\u{301}", "a \u{fe0f}"))
  expect tab.is_disabled("Save names")
}

test "renaming says why a name is too long, or has a reserved character" {
  (text, reason) = each(
    ("lambda a b", "“lambda” is too long. A name can have up to 5 characters."),
    ("e a=b c", `“a=b” can't be a name. Leave out invisible characters and ,·=?."\{}[]|`),
  )
  tab = open_empty(3, [])
  tab.click("Rename")
  tab.type(names_field, text)
  expect tab.is_visible(reason) and tab.is_disabled("Save names")
}
