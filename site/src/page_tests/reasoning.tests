// The panel that explains a cell or a contradiction.
import test_tabs { css, open_tab }
import ../examples { Example }
import ../test_support/page_helpers { cell, marked, open_empty, open_sheet, rows, type_at }

with test_tabs

test "a deduced cell shows its working, and outlines the cells that it uses" {
  tab = open_tab("/")
  expect tab.texts(css(".explanation h2")) == ["y·x = p"]
    and tab.is_visible("forced by associativity")
  expect tab.texts(css(".lead")) == ["y·x = (p·x)·x = p·(x·x) = p·e = p"]
  expect marked(tab, "cited") == [(1, 0), (1, 3), (3, 3)]
  expect tab.texts(css(".steps b")) == ["p·e = p", "y·x = p"]
  tab.click("p·e = p")
  expect tab.texts(css(".lead")) == ["The identity e leaves p as it is."]
}

test "a typed cell lists what's built on it, and the other tab lists everything" {
  tab = open_empty(3, [:commutative])
  type_at(tab, 0, 1, "b a")
  expect tab.texts(css(".facts button")) == ["b·e = a"] and marked(tab, "cited") == [(2, 0)]
  tab.click("All deductions")
  expect tab.texts(css(".steps b")) == ["a·e = b", "b·e = a"]
}

test "an elimination says why each other option fails" {
  tab = open_empty(3, [:latin_rows])
  type_at(tab, 1, 0, "b e ")
  expect tab.texts(css(".explanation h2")) == ["a·b = a"]
  expect tab.texts(css(".cases li")) == [
    "If a·b = e, then row a has e twice, at a·b and a·a.",
    "If a·b = b, then row a has b twice, at a·b and a·e.",
  ]
}

test "a failure of associativity names its triple and its cells, until one is cleared" {
  tab = open_empty(3, [:associative])
  type_at(tab, 2, 2, "b")
  type_at(tab, 0, 0, "a e  a")
  expect tab.texts(css(".lead")) == ["So (e·e)·e = a, but e·(e·e) = e."]
  expect marked(tab, "blamed") == [(0, 0), (0, 1), (1, 0)]
  tab.click("a·e = a")
  tab.press("delete")
  expect marked(tab, "blamed") == [] and rows(tab)[1] == "e a ."
}

test "a contradiction that takes several steps shows each" {
  tab = open_sheet(Example.impossible.sheet())
  expect tab.texts(css(".lead")) == ["So nothing can go in a·d."]
  expect tab.texts(css(".steps b")).has("a·c = b") and tab.count(css(".cases li")) == 5
}

test "laws that no table of this size can obey are explained without blaming a cell" {
  tab = open_empty(2, [:idempotent, :latin_rows, :latin_columns])
  expect tab.is_visible("No table of this size obeys these laws")
  expect tab.texts(css(".lead")) == ["So nothing can go in a·e."]
}

test "an argument by cases unfolds, and says which options go the same way" {
  tab = open_empty(5, [:associative, :inverses])
  type_at(tab, 1, 1, "e")
  expect tab.texts(css(".fold"))
    == ["If b·a = c, then nothing can go in d·a. The same happens if c trades places with d."]
  expect tab.count(css(".unfolded")) == 0
  tab.click(css(".fold"))
  expect tab.texts(css(".unfolded .steps p")) == ["c·a = (b·a)·a = b·(a·a) = b·e = b"]
}

test "an empty cell says which elements can go there, and why the others can't" {
  tab = open_tab("/")
  tab.click(cell(3, 1))
  expect tab.texts(css(".lead")) == ["It can be y or z."]
  expect tab.texts(css(".ruled-out")) == ["e", "p", "q", "x"]
  expect tab.texts(css(".cases li"))[1] == "If x·p = p, then column p has p twice, at x·p and e·p."
}
