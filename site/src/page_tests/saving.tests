// Ways that a person's table could be lost.
import test_tabs { BrowserTab, css, open_blank_tab, open_tab, wait }
import ../algebra/operation { Fact }
import ../sheet
import ../test_support/page_helpers { open_empty, rows, type_at }

with test_tabs

test "picking an example in another tab doesn't wipe out the table" {
  tab = open_empty(2, [])
  type_at(tab, 0, 0, "a")
  other = open_tab("/")
  other.click("Examples")
  other.click("Rock, paper, scissors")
  other.close()
  tab.reload()
  expect rows(tab) == ["a* .", ". ."]
}

test "an example asks first, unless it replaces one that hasn't been changed" {
  tab = open_tab("/")
  tab.click("Examples")
  tab.click("Rock, paper, scissors")
  expect rows(tab)[0] == "R P* R" and tab.is_focused(css("#grid"))
  type_at(tab, 0, 0, "R")
  tab.click("Examples")
  tab.click("Rock, paper, scissors")
  tab.click("Cancel")
  expect rows(tab)[0] == "R* P* R"
  tab.click("Examples")
  tab.click("Rock, paper, scissors")
  tab.click("Replace it")
  expect rows(tab)[0] == "R P* R" and tab.is_focused(css("#grid"))
}

// The controls are read off the page, so this covers any that are added.
test "apart from Clear table, no worded button or menu item loses a typed cell or a name" {
  set_time_limit(120s)
  tab = open_empty(2, [])
  type_at(tab, 0, 0, "a")
  buttons = tab.texts(css("button:not([aria-label], [role^=menuitem])"))
  expect buttons.has("Examples")
  tab.click(each(buttons.filter(label => label != "Clear table")))
  items = tab.texts(css("[role^=menuitem]"))
  if not items.is_empty() {
    tab.click(css("[role^=menuitem]:nth-child({each(1..=items.size)})"))
  }

  tab.reload()
  expect rows(tab)[0].starts_with("a*") and tab.texts(css("#grid thead th")) == ["·", "e", "a"]
}

// A page test can't kill the browser, but `:unsent` is the one area that outlasts that.
test "the table is saved where a crash can't take it back" {
  tab = open_empty(2, [])
  type_at(tab, 0, 0, "a")
  expect sheet.read(tab.stored(:unsent, "sheet") else "")?.typed == some([Fact(0, 0, 1)])
}

test "a table that an earlier release saved opens, and its edits are kept" {
  tab = open_blank_tab()
  tab.store(:local, "sheet", `{"labels":["0","1"],"theory":{"size":2,"ticked":["idempotent"]}}`)
  tab.visit("/")
  type_at(tab, 0, 1, "1")
  tab.reload()
  expect rows(tab) == ["0 1*", ". 1"]
}

fn ask_for_example() -> BrowserTab {
  tab = open_empty(2, [])
  type_at(tab, 0, 0, "a")
  tab.click("Examples")
  tab.click("Rock, paper, scissors")
  tab
}

test "the question before an example says that another tab can end Undo" {
  expect ask_for_example().is_visible(
    "Only one table is saved. Undo can bring yours back until this tab is closed or reloaded, or the table is changed in another tab."
  )
}

// What can happen after a table is replaced, each with any words that would warn of it.
table Event           | warning: Str? {
  edit_here           | none
  example_here        | none
  look_in_another_tab | none
  hide_for_an_hour    | none
  reload              | "reloaded"
  edit_in_another_tab | "changed in another tab"
}

test "Undo brings back a replaced table, unless the question warned of what has happened since" {
  set_time_limit(120s)
  event = each(Event.all)
  tab = ask_for_example()
  question = tab.texts(css("dialog"))[0]
  tab.click("Replace it")
  match event {
    :edit_here => tab.click("Identity")
    :example_here => {
      tab.click("Examples")
      tab.click("A quandle of five mirrors")
    }
    :look_in_another_tab => open_tab("/").close()
    :hide_for_an_hour => {
      tab.hide()
      wait(1h)
      tab.show()
    }
    :reload => tab.reload()
    :edit_in_another_tab => open_tab("/").click("Associative")
  }

  wait(1s)
  while rows(tab) != ["a* .", ". ."] and tab.is_enabled("Undo") { tab.click("Undo") }
  is_warned = event.warning is some(words) and question.contains(words)
  expect (rows(tab) == ["a* .", ". ."]) == not is_warned
}
