// What the page tests share.
import json
import test_tabs { BrowserTab, css, open_blank_tab }
import ../algebra/laws { Law }
import ../algebra/operation { TableSize }
import ../logic/theory { Theory }
import ../sheet { Sheet }

// It uses the area of earlier releases, since a test can't write to the other before the page
// opens.
pub fn open_sheet(sheet: Sheet) -> BrowserTab {
  tab = open_blank_tab()
  tab.store(:local, "sheet", json.encode(sheet))
  tab.visit("/")
  tab
}

pub fn open_empty(size: TableSize, ticked: List<Law>) -> BrowserTab {
  open_sheet(Sheet(Theory { size, ticked }))
}

pub fn cell(row: Int, column: Int) -> Text { css("#cell-{row}-{column}") }

pub fn type_at(tab: BrowserTab, row: Int, column: Int, keys: Str) {
  tab.click(cell(row, column))
  for key in keys.chars {
    tab.press(if key == ' ' { "space" } else { "{key}" })
  }
}

// The table's rows, with a dot for each empty cell and a star after each typed one.
pub fn rows(tab: BrowserTab) -> List<Text> {
  size = tab.count(css("#grid tbody tr"))
  List.filled_by(size, row => List.filled_by(size, column => shown_in(tab, row, column)).join(" "))
}

fn shown_in(tab: BrowserTab, row: Int, column: Int) -> Text {
  name = tab.texts(css("#cell-{row}-{column} .product")).first() else return "."
  if tab.count(css("#cell-{row}-{column}.is-typed")) == 1 { "{name}*" } else { name }
}

// The row and column of each cell that has this class.
pub fn marked(tab: BrowserTab, class: Str) -> List<(Int, Int)> {
  operation.cells(tab.count(css("#grid tbody tr")))
    .filter(it => tab.count(css("#cell-{it.row}-{it.column}.{class}")) == 1)
    .map(it => (Int(it.row), Int(it.column)))
}
