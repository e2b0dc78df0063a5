// The report on a finished table, and copying it out.
import test_tabs { BrowserTab, css, open_tab, role }
import ../algebra/operation { TableSize }
import ../examples { Example }
import ../names
import ../report/report { Report }
import ../test_support/listing_helpers { copy_text, list }
import ../test_support/page_helpers {
  cell, copied_as, copied_report, open_empty, open_sheet, paste, pick_example, type_at,
}
import ../test_support/samples { table_of }

with test_tabs

fn column(tab: BrowserTab, number: Int) -> List<Text> {
  tab.texts(css("#profiles tbody tr > :nth-child({number})"))
}

test "a finished group gets its report, which follows the table and goes when a cell is cleared" {
  tab = open_tab("/")
  expect tab.count(css("#report")) == 0
  type_at(tab, 3, 1, "z")
  expect tab.texts(css("#report h2")) == ["Symmetric group S₃"]
  expect tab.is_visible("It's a group: 216 triples, the identity and 6 inverses were all checked.")
  expect tab.texts(css(".summary dd")) == ["e", "p, x", "\{e}", "SmallGroup(6, 1)"]
  expect column(tab, 2) == ["e", "q", "p", "x", "y", "z"]
  expect column(tab, 3) == ["1", "3", "3", "2", "2", "2"]
  expect column(tab, 4)[2..4] == [`{e, p, q}`, `{e, x}`]
  expect tab.texts(css(".subsets li")) == [
    `⟨e⟩ = {e} normal`,
    `⟨x⟩ = {e, x}`,
    `⟨y⟩ = {e, y}`,
    `⟨z⟩ = {e, z}`,
    `⟨p⟩ = {e, p, q} normal`,
    `⟨p, x⟩ = {e, p, q, x, y, z} normal`,
  ]

  tab.press("y")
  expect tab.texts(css("#report h2")) == ["Cyclic group C₆"]
  expect column(tab, 3) == ["1", "3", "3", "2", "6", "6"]
  tab.press("delete")
  expect tab.count(css("#report")) == 0
}

test "a loop's report gives a triple that stops it being a group" {
  tab = open_sheet(Example.almost_group.sheet())
  expect tab.texts(css("#report h2")) == ["Loop of order 5"]
  expect tab.is_visible("It isn't a group: (a·a)·b = b, but a·(a·b) = d.")
  expect tab.texts(css(".verdicts b")) == ["Identity", "Inverses", "Latin rows", "Latin columns"]
  expect tab.texts(css(".summary dt")) == ["Identity", "Generated by", "Center"]
}

test "a group is recognized with no law ticked, wherever its identity is" {
  tab = open_empty(2, [])
  type_at(tab, 0, 0, "a e e a")
  expect tab.texts(css("#report h2")) == ["Cyclic group C₂"]
  expect tab.texts(css(".summary dd"))[0] == "a"
}

test "the report is copied in the format that's chosen" {
  tab = open_sheet(Example.game.sheet())
  copied = copied_as(tab, "JSON")
  expect copied.contains("[0, 1, 0],\n    [1, 1, 2],\n    [0, 2, 2]")
  expect copied.contains(`"identity": null`)
}

test "picking generators shows what they generate, and lights it in the diagram" {
  tab = open_sheet(Example.clock.sheet())
  expect tab.texts(css(".node")) == ["⟨0⟩", "⟨6⟩", "⟨4⟩", "⟨3⟩", "⟨2⟩", "⟨1⟩"]
  tab.click("Generate from 8")
  tab.click("Generate from 6")
  expect tab.texts(css(".generated")) == [`⟨8, 6⟩ = {0, 2, 4, 6, 8, 10}`]
  expect tab.texts(css(".node.lit")) == ["⟨0⟩", "⟨6⟩", "⟨4⟩", "⟨2⟩"]
  tab.click("Generate from 6")
  expect tab.attribute(css("polyline.lit"), "points") == "50,88 75,63"
  tab.click("⟨3⟩")
  expect tab.texts(css(".generated")) == [`⟨3⟩ = {0, 3, 6, 9}`]
}

test "picked generators don't carry over to a smaller table" {
  tab = open_sheet(Example.clock.sheet())
  tab.click("Generate from 11")
  pick_example(tab, "Rock, paper, scissors")
  expect tab.texts(css(".generated")) == ["Pick some elements to see what they generate."]
}

test "an element called none isn't given as an identity or an inverse that's missing" {
  var sheet = Example.game.sheet()
  sheet.rename(["none", "some", "all"])
  tab = open_sheet(sheet)
  expect tab.texts(css(".summary dd"))[0] == "no identity"
  expect column(tab, 2) == ["no inverse", "no inverse", "no inverse"]
}

fn could_be_names(text: Str) -> Bool { names.problem_with(names.words_in(text)) is none }

test "whatever the names are, only an identity or an inverse that exists reads as one" {
  example = each(Example.game, :divisors, :almost_group)
  (tab, right) = (open_sheet(example.sheet()), Report(table_of(example)))
  copied = copied_report(tab)
    .lines()
    .filter_map(line => line.strip_prefix("Identity: ").map(it => Text(it)))
  for identity in [tab.texts(css(".summary dd"))[0], copied[0]] {
    expect could_be_names(identity) == (right.identity is not none)
  }

  expect column(tab, 2).map(it => could_be_names(it))
    == right.profiles.map(it => not it.inverses.is_empty())
}

fn open_rows(rows: [Text]) -> BrowserTab {
  tab = open_empty(TableSize(rows.size), [])
  paste(tab, rows.join("\n"))
  tab
}

fn center(tab: BrowserTab) -> Text { tab.texts(css(".summary dd"))[2] }

const commutative_loop: List<Text> = [
  "e a b c d f", "a e c d f b", "b c e f a d", "c d f e b a", "d f a b e c", "f b d a c e",
]

test "an element that commutes but doesn't associate is left out of the center and its exports" {
  tab = open_rows(commutative_loop)
  expect tab.is_visible("Complete: Loop") and center(tab) == `{e}`
  expect copied_as(tab, "Text").lines().has(`Center: {e}`)
  for format in ["JSON", "Python"] { expect copied_as(tab, format).contains(`"center": [0],`) }
}

test "it's left out of a copied list too" {
  set_time_limit(120s)
  tab = open_rows(["e e e", "e e a", "e a ."])
  list(tab)

  // The table is only associative if b·b is b.
  centers =
    copy_text(tab).lines().filter_map(line => line.cut_text(`"center": `).1.map(it => Text(it)))
  expect centers.sorted() == ["[0, 1, 2],", "[0],", "[0],"]
}

test "the center of a table that isn't associative may be empty" {
  expect center(open_sheet(Example.game.sheet())) == `{}`
}

test "an element has to associate in all three places to be in the center" {
  (rows, members) = each(
    (["e e e", "e e a", "e a e"], `{e}`),
    (["e e e", "e e e", "a e e"], `{}`),
    (["e e e", "e e b", "b b e"], `{}`),
  )
  expect center(open_rows(rows.map(row => Text(row)))) == members
}

test "the format that's chosen lasts from one report to the next" {
  tab = open_rows(["e a b", "a b e", "b e a"])
  tab.click(role(:tab, "GAP"))
  tab.click(cell(2, 2))
  tab.press("delete")
  expect tab.count(css("#report")) == 0
  tab.press("b")
  expect tab.attribute(role(:tab, "GAP"), "aria-selected") == "true"
  copied = copied_report(tab)
  expect copied.starts_with("# Magma of order 3.") and copied.lines().has("orders := [1, 3, 1];;")
}
