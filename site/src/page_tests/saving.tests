// Saving the table, and ways that it could be lost.
import test_tabs { css, open_blank_tab, open_tab, wait }
import ../algebra/operation { Fact }
import ../sheet
import ../test_support/page_helpers { open_empty, pick_example, rows, type_at }

with test_tabs

test "the table outlasts a reload, and follows another tab" {
  tab = open_empty(2, [:commutative])
  type_at(tab, 0, 1, "e")
  tab.reload()
  expect rows(tab) == [". e*", "e ."]
  type_at(open_tab("/"), 1, 1, "a")
  wait(1s)
  expect rows(tab) == [". e*", "e a*"]
}

test "editing goes on when the browser can't save" {
  tab = open_empty(2, [])
  tab.set_storage_full(true)
  type_at(tab, 0, 0, "a e")
  expect rows(tab) == ["a* e*", ". ."]
}

test "Undo can't erase another tab's work" {
  tab = open_empty(2, [])
  type_at(tab, 0, 0, "a")
  type_at(open_tab("/"), 1, 1, "e")
  wait(1s)
  expect tab.is_disabled("Undo")
}

test "picking an example in another tab doesn't wipe out the table" {
  tab = open_empty(2, [])
  type_at(tab, 0, 0, "a")
  other = open_tab("/")
  pick_example(other, "Rock, paper, scissors")
  other.close()
  tab.reload()
  expect rows(tab) == ["a* .", ". ."]
}

// The controls are read off the page, so this covers any that are added.
test "apart from Clear table, no worded button or menu item loses a typed cell or a name" {
  set_time_limit(120s)
  tab = open_empty(2, [])
  type_at(tab, 0, 0, "a")
  buttons = tab.texts(css("button:not([aria-label], [role^=menuitem])"))
  expect buttons.has("Examples")
  tab.click(each(buttons.filter(label => label != "Clear table")))
  items = tab.texts(css("[role^=menuitem]"))
  if not items.is_empty() {
    tab.click(css("[role^=menuitem]:nth-child({each(1..=items.size)})"))
  }

  tab.reload()
  expect rows(tab)[0].starts_with("a*") and tab.texts(css("#grid thead th")) == ["·", "e", "a"]
}

// A page test can't kill the browser, but `:unsent` is the one area that outlasts that.
test "the table is saved where a crash can't take it back" {
  tab = open_empty(2, [])
  type_at(tab, 0, 0, "a")
  expect sheet.read(tab.stored(:unsent, "sheet") else "")?.typed == some([Fact(0, 0, 1)])
}

test "a table that an earlier release saved opens, and its edits are kept" {
  tab = open_blank_tab()
  tab.store(:local, "sheet", `{"labels":["0","1"],"theory":{"size":2,"ticked":["idempotent"]}}`)
  tab.visit("/")
  type_at(tab, 0, 1, "1")
  tab.reload()
  expect rows(tab) == ["0 1*", ". 1"]
}

test "a damaged save opens the first example" {
  tab = open_tab("/")
  tab.store(
    each(test_tabs.TabStorageArea.local, :unsent),
    "sheet",
    `{"labels":[],"theory":{"size":13,"ticked":[]}}`,
  )
  tab.reload()
  expect tab.is_visible("4 typed, 20 forced, 12 empty")
}
