// What the page tests share.
import json
import test_tabs { BrowserTab, css, open_blank_tab, role }
import ../algebra/laws { Law }
import ../algebra/operation { Fact, TableSize }
import ../logic/theory { Theory }
import ../names
import ../sheet { Sheet }

// It uses the area of earlier releases, since a test can't write to the other before the page
// opens.
pub fn open_sheet(sheet: Sheet) -> BrowserTab {
  tab = open_blank_tab()
  tab.store(:local, "sheet", json.encode(sheet))
  tab.visit("/")
  tab
}

pub fn open_empty(size: TableSize, ticked: List<Law>) -> BrowserTab {
  open_sheet(Sheet(Theory { size, ticked }))
}

// `spelled` has the names, with spaces between.
pub fn open_named(spelled: Str, ticked: List<Law> = [], typed: List<Fact> = []) -> BrowserTab {
  labels = names.words_in(spelled)
  var sheet = Sheet(Theory { size: labels.size, ticked })
  sheet.rename(labels)
  sheet.enter_all(typed)
  open_sheet(sheet)
}

pub fn cell(row: Int, column: Int) -> Text { css("#cell-{row}-{column}") }

pub fn type_at(tab: BrowserTab, row: Int, column: Int, keys: Str) {
  tab.click(cell(row, column))
  for key in keys.chars {
    tab.press(if key == ' ' { "space" } else { "{key}" })
  }
}

pub fn paste(tab: BrowserTab, text: Str) { tab.paste(css("#grid"), text) }

pub fn paste_at(tab: BrowserTab, row: Int, column: Int, text: Str) {
  tab.click(cell(row, column))
  paste(tab, text)
}

pub const names_field = "Names, in order, with spaces between"

pub fn rename(tab: BrowserTab, spelled: Str) {
  tab.click("Rename")
  tab.type(names_field, spelled)
  tab.click("Save names")
}

pub fn pick_example(tab: BrowserTab, title: Str) {
  tab.click("Examples")
  tab.click(title)
}

// Copies the report in the format that's already chosen.
pub fn copied_report(tab: BrowserTab) -> Text {
  tab.click("Copy code")
  tab.copied() else panic("nothing was copied")
}

pub fn copied_as(tab: BrowserTab, format: Str) -> Text {
  tab.click(role(:tab, format))
  copied_report(tab)
}

// The table's rows, with a dot for each empty cell and a star after each typed one.
pub fn rows(tab: BrowserTab) -> List<Text> {
  size = tab.count(css("#grid tbody tr"))
  List.filled_by(size, row => List.filled_by(size, column => shown_in(tab, row, column)).join(" "))
}

fn shown_in(tab: BrowserTab, row: Int, column: Int) -> Text {
  name = tab.texts(css("#cell-{row}-{column} .product")).first() else return "."
  if tab.count(css("#cell-{row}-{column}.is-typed")) == 1 { "{name}*" } else { name }
}

// The row and column of each cell that has this class.
pub fn marked(tab: BrowserTab, class: Str) -> List<(Int, Int)> {
  operation.cells(tab.count(css("#grid tbody tr")))
    .filter(it => tab.count(css("#cell-{it.row}-{it.column}.{class}")) == 1)
    .map(it => (Int(it.row), Int(it.column)))
}
