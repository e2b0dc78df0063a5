// What the keys do in the table.
import test_tabs { css, open_tab }
import ../test_support/page_helpers { cell, open_empty, open_named, rows, type_at }

with test_tabs

const triangle_at_first: List<Text> = [
  "e p q x y z",
  "p q* e* y* z x",
  "q e p z x y",
  "x . . e* . .",
  "y . . p . .",
  "z . . q . .",
]

test "one more product finishes the first example, and clearing it takes the rest back" {
  tab = open_tab("/")
  expect rows(tab) == triangle_at_first
  type_at(tab, 3, 1, "z")
  expect rows(tab)[3..] == ["x z* y e* q p", "y x z p e q", "z y x q p e"]
  tab.press("delete")
  expect rows(tab) == triangle_at_first
}

test "a cleared cell that still follows comes back as a deduction" {
  tab = open_empty(2, [:commutative])
  type_at(tab, 0, 1, "a")
  type_at(tab, 1, 0, "a")
  expect rows(tab) == [". a*", "a* ."]
  tab.click(cell(0, 1))
  tab.press("backspace")
  expect rows(tab) == [". a", "a* ."]
  tab.press("backspace")
  expect tab.is_visible("e·a is forced. To free it, clear a typed cell or untick a law.")
}

test "a key that names no element is refused, and the cell keeps its product" {
  tab = open_empty(2, [])
  type_at(tab, 0, 0, "aw")
  expect tab.is_visible("No element is called “w”.")
  expect rows(tab) == ["a* .", ". ."]
}

test "Space goes to the next cell, Enter to the next empty one, and the arrows stop at the edge" {
  tab = open_empty(3, [:idempotent])
  type_at(tab, 0, 1, "a b e")
  for key in ["enter", "a", "right", "down", "down", "left", "e"] { tab.press(key) }
  expect rows(tab) == ["e a* b*", "e* a a*", ". e* b"]
}

test "Alt+D, which goes to the address bar, doesn't type a d" {
  tab = open_empty(5, [])
  type_at(tab, 0, 0, "a")
  tab.press("alt+d")
  expect rows(tab)[0] == "a* . . . ."
}

test "no shortcut types in a cell, clears it or leaves it" {
  tab = open_named("e F 1 x")
  type_at(tab, 0, 0, "x")
  held = each("ctrl", "meta", "alt", "alt+shift", "meta+alt")
  for key in ["e", "F", "1", "space", "enter", "backspace", "delete"] {
    tab.press("{held}+{key}")
    expect tab.texts(css(".is-typed[aria-selected=true]")) == ["x"]
  }
}

test "AltGr and a Mac's Option key still type their symbols" {
  tab = open_named("π #")
  held = each("ctrl+alt", "alt")
  for name in ["π", "#"] {
    tab.press_in(css("#grid"), "{held}+{name}")
    expect tab.texts(css(".is-typed")) == [name]
  }
}
