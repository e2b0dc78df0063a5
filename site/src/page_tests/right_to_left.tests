// The marks that keep products in order never get into what's typed, saved or copied.
// test/right_to_left.mjs checks the order itself.
import test_tabs { css }
import ../algebra/operation { Operation }
import ../names { Names }
import ../report/formats { Format }
import ../report/report { Report }
import ../test_support/listing_helpers { copy_list, list, rows_of }
import ../test_support/page_helpers {
  cell, copied_as, names_field, open_named, paste, rows, type_at,
}

with test_tabs

test "right-to-left names are pasted, exported and renamed just as they're spelled" {
  set_time_limit(120s)
  spelled = each("א ב ג", "ا ب ج", "א 1 2", "אב גד הו")
  labels = Names { all: names.words_in(spelled) }
  op = Operation.from(3, (a, b) => (a + 2 * b) % 3)
  tab = open_named(spelled)
  paste(tab, [0, 1, 2].map(a => op.row(a).map(b => labels.all[b]).join(", ")).join("\n"))
  for format in Format.all {
    expect copied_as(tab, format.title) == formats.write(format, Report(op), labels)
  }

  tab.click("Rename")
  expect tab.value(names_field) == spelled
}

test "they're typed and listed that way too" {
  set_time_limit(120s)
  tab = open_named("א אב ג")
  type_at(tab, 0, 0, "א אב ג ג ג ג ג ")
  tab.click("Enter אב")
  expect rows(tab) == ["א* אב* ג*", "ג* ג* ג*", "ג* אב* ."]
  list(tab)
  expect rows_of(tab, 1)[0] == "א אב ג"
  expect copy_list(tab).structures[0].elements == ["א", "אב", "ג"]
}

test "a cell's label for a screen reader has no marks, and nor has the refusal of a key" {
  tab = open_named("א ב ג")
  type_at(tab, 0, 1, "ג")
  expect tab.attribute(cell(0, 1), "aria-label") == "א·ב: typed ג"
  tab.press("ד")
  expect tab.texts(css(".hint.danger")) == ["No element is called “ד”."]
  expect rows(tab)[0] == ". ג* ."
}
