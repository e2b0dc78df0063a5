// wording.tests checks an argument's words. This checks that the page has all of them, each inside
// the case that it depends on.
import random
import test_tabs { BrowserTab, css }
import ../algebra/operation { Fact }
import ../findings { Findings }
import ../logic/argument { Refutation, Split, Step }
import ../names { Names }
import ../notation { Notation }
import ../sheet { Sheet }
import ../state/editor { quick_effort }
import ../test_support/drawn
import ../test_support/page_helpers { cell, open_sheet, type_at }
import ../wording

with test_tabs

const usual = Notation.plain(Names { all: names.usual })

// `place` is a selector for the element that holds the argument.
fn expect_argument(tab: BrowserTab, place: Str, refutation: Refutation) {
  expect_steps(tab, place, refutation.steps)
  if refutation.conflict is :no_option(split) {
    expect tab.texts(css("{place} > p.working"))
      == ["{wording.question(usual, split.choice)} Every option fails."]
    expect_cases(tab, place, split)
  }
}

fn expect_steps(tab: BrowserTab, place: Str, steps: [Step]) {
  (axioms, others) = (steps.filter(it => it.is_axiom()), steps.filter(it => not it.is_axiom()))
  claims = tab.texts(css("{place} > .steps > li > .claim > b")).map(it => it.replace(",", ""))
  expect claims == (axioms + others).map(it => usual.fact(it.fact))
  for at, step in others {
    item = "{place} > .steps > li:nth-child({min(axioms.size, 1) + at + 1})"
    expect tab.texts(css("{item} > .claim > small")) == [wording.rule(step)]
    expect tab.texts(css("{item} > .working")) == [wording.working(usual, step)]
    if step.reason is :last_option(_, split) { expect_cases(tab, unfold(tab, item), split) }
  }
}

fn expect_cases(tab: BrowserTab, place: Str, split: Split) {
  expect tab.texts(css("{place} > .cases > li > .working"))
    == split.cases.map(case => wording.case_summary(usual, split.choice, case))
  for at, case in split.cases {
    if case.refutation.steps.is_empty() and case.refutation.conflict is :clash(_, _) { continue }
    expect_argument(tab, unfold(tab, "{place} > .cases > li:nth-child({at + 1})"), case.refutation)
  }
}

fn unfold(tab: BrowserTab, item: Str) -> Text {
  tab.click(css("{item} > .fold"))
  "{item} > .unfolded"
}

// Draws sheets until one has a deduction with cases inside its cases.
fn nested_deduction(seed: Int) -> (Sheet, Findings, Step) {
  var rng = random.new(seed)
  for _ in 0..1000 {
    sheet = drawn.sparse_sheet(edit rng, 5)
    findings = Findings(sheet.theory, sheet.typed, quick_effort)
    if findings.status() is :contradictory | :unsettled { continue }
    for step in findings.steps {
      :last_option(_, split) = step.reason else continue
      if split.cases.any(it => it.refutation.conflict is :no_option(_)) {
        return (sheet, findings, step)
      }
    }
  }

  panic("no drawn sheet needed nested cases")
}

test "nested cases unfold, for a forced cell and for a wrong product in it" {
  set_time_limit(300s)
  (sheet, findings, step) = nested_deduction(each(0..8))
  :last_option(_, split) = step.reason else never
  Fact { row, column, product } = step.fact
  tab = open_sheet(sheet)
  tab.click(cell(row, column))
  expect tab.texts(css(".lead")) == [wording.working(usual, step)]
  expect_cases(tab, ".explanation", split)
  in_full = findings.derivation(step.fact).steps
  if in_full.size > 1 { expect_steps(tab, ".explanation", in_full) }

  wrong = Fact(row, column, (product + 1) % 5)
  type_at(tab, row, column, usual.of(wrong.product))
  refutation = Findings(sheet.theory, sheet.typed + [wrong], quick_effort).contradiction
    else panic("it wasn't refuted")
  expect tab.texts(css(".facts button")) == refutation.premises.map(it => usual.fact(it))
  expect_argument(tab, ".explanation", refutation)
  expect tab.texts(css(".lead")) == ["So {wording.conflict(usual, refutation)}."]
}
