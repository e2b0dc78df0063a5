// What the page tests of the list share.
import json { Json }
import test_tabs { BrowserTab, becomes_true, css, wait }
import ../algebra/kinds { Kind }
import ../algebra/laws { Law }
import ../algebra/operation { TableSize }
import ./page_helpers { open_empty }

pub fn open_kind(kind: Kind, size: TableSize) -> BrowserTab {
  open_empty(size, kinds.laws_of(kind))
}

pub fn line(tab: BrowserTab) -> Text {
  tab.texts(css("#ways [role=status]")).first() else "no list"
}

pub fn settle(tab: BrowserTab) { expect becomes_true(10s, () => not tab.is_visible("Stop")) }

pub fn list(tab: BrowserTab) {
  tab.click("List the ways")
  settle(tab)
}

pub fn mark(tab: BrowserTab, law: Law) {
  tab.click("{law.title} must fail")
  settle(tab)
}

pub fn ids(tab: BrowserTab) -> List<Text> { tab.texts(css(".way hgroup p")) }

pub fn in_way(number: Int, selector: Str) -> Text { css(".way:nth-of-type({number}) {selector}") }

pub fn rows_of(tab: BrowserTab, number: Int) -> List<Text> {
  size = tab.count(in_way(number, "tbody tr"))
  tab.texts(in_way(number, "td")).chunks(size).map(row => row.join(" "))
}

pub data Structure is Json {
  name: Text,
  is_group: Bool,
  elements: List<Text>,
  table: List<List<Int>>,
}

pub data Copied is Json { complete: Bool, must_fail: List<Text>, structures: List<Structure> }

pub fn copy_text(tab: BrowserTab) -> Text {
  tab.click("Copy the list")
  wait(15ms)
  tab.copied() else panic("nothing was copied")
}

pub fn copy_list(tab: BrowserTab) -> Copied { json.decode<Copied>(copy_text(tab)) }
