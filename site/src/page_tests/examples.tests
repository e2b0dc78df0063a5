// Replacing the table with an example, and the question that comes first.
import test_tabs { BrowserTab, css, open_tab, wait }
import ../test_support/page_helpers { open_empty, pick_example, rows, type_at }

with test_tabs

test "an example asks first, unless it replaces one that hasn't been changed" {
  tab = open_tab("/")
  pick_example(tab, "Rock, paper, scissors")
  expect rows(tab)[0] == "R P* R" and tab.is_focused(css("#grid"))
  type_at(tab, 0, 0, "R")
  pick_example(tab, "Rock, paper, scissors")
  tab.click("Cancel")
  expect rows(tab)[0] == "R* P* R"
  pick_example(tab, "Rock, paper, scissors")
  tab.click("Replace it")
  expect rows(tab)[0] == "R P* R" and tab.is_focused(css("#grid"))
}

test "opening an example or clearing the table can be undone" {
  tab = open_empty(2, [])
  type_at(tab, 0, 0, "aa")
  pick_example(tab, "Rock, paper, scissors")
  tab.click("Replace it")
  expect rows(tab) == ["R P* R", "P P S*", "R* S S"]
  tab.click("Clear table")
  expect rows(tab) == ["R . .", ". P .", ". . S"]
  for _ in 0..2 { tab.click("Undo") }
  expect rows(tab) == ["a* .", ". ."]

  // Typing the same product twice was only one step.
  tab.click("Undo")
  expect tab.is_disabled("Undo")
}

fn ask_for_example() -> BrowserTab {
  tab = open_empty(2, [])
  type_at(tab, 0, 0, "a")
  pick_example(tab, "Rock, paper, scissors")
  tab
}

test "the question before an example says that another tab can end Undo" {
  expect ask_for_example().is_visible(
    "Only one table is saved. Undo can bring yours back until this tab is closed or reloaded, or the table is changed in another tab."
  )
}

// What can happen after a table is replaced, each with any words that would warn of it.
table Event           | warning: Str? {
  edit_here           | none
  example_here        | none
  look_in_another_tab | none
  hide_for_an_hour    | none
  reload              | "reloaded"
  edit_in_another_tab | "changed in another tab"
}

test "Undo brings back a replaced table, unless the question warned of what has happened since" {
  set_time_limit(120s)
  event = each(Event.all)
  tab = ask_for_example()
  question = tab.texts(css("dialog"))[0]
  tab.click("Replace it")
  match event {
    :edit_here => tab.click("Identity")
    :example_here => { pick_example(tab, "A quandle of five mirrors") }
    :look_in_another_tab => open_tab("/").close()
    :hide_for_an_hour => {
      tab.hide()
      wait(1h)
      tab.show()
    }
    :reload => tab.reload()
    :edit_in_another_tab => open_tab("/").click("Associative")
  }

  wait(1s)
  while rows(tab) != ["a* .", ". ."] and tab.is_enabled("Undo") { tab.click("Undo") }
  is_warned = event.warning is some(words) and question.contains(words)
  expect (rows(tab) == ["a* .", ". ."]) == not is_warned
}
