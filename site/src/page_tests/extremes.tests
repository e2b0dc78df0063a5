// The page at its largest, at its narrowest, and under random use.
import test_tabs { css, wait }
import ../examples { Example }
import ../names
import ../test_support/page_helpers { copied_report, open_empty, open_sheet, paste }

with test_tabs

test "a table with 4,095 closed subsets lists a few, and copies them all" {
  set_time_limit(120s)
  tab = open_empty(12, [:associative, :distributive])
  paste(tab, "{names.usual.join(" ")}\n".repeat(12))
  expect tab.is_visible("4,095 closed subsets") and tab.count(css(".subsets li")) == 16
  expect copied_report(tab).lines().count(line => line.contains("⟨")) == 4095
}

test "a search that gives up says so, and claims nothing" {
  set_time_limit(120s)

  // No such table has an even size, but that takes a counting argument, which the search lacks.
  tab = open_empty(12, [:commutative, :latin_rows, :idempotent])
  wait(1s)
  expect tab.is_visible("The search gave up before it could tell if this can be finished.")
  expect not tab.is_visible("Finish it for me") and tab.count(css(".lead")) == 0
  expect tab.has_text(
    css(".explanation"),
    "A quick search couldn't tell whether it can be e, a, b, f,",
  )
}

test "the largest table and its report fit a phone" {
  set_time_limit(120s)
  tab = open_sheet(Example.clock.sheet())
  tab.resize(390, 800)
  expect not tab.overflows_horizontally(css("html"))
  expect not tab.overflows_horizontally(css("#profiles"))
}

test "random use never breaks the page" {
  set_time_limit(120s)
  tab = open_sheet(each(Example.triangle, :impossible, :divisors).sheet())
  tab.run_random_steps(80)
}
