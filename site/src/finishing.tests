import random
import ./algebra/checks
import ./algebra/kinds { Kind }
import ./algebra/laws { Law }
import ./algebra/operation { TableSize }
import ./examples { Example }
import ./findings { Findings }
import ./logic/theory { Theory }
import ./sheet { Sheet }
import ./state/editor { quick_effort }
import ./test_support/drawn
import ./test_support/samples { findings_of }

test "an empty table of every kind can be finished" {
  laws = kinds.laws_of(Kind.all[each(0..Kind.all.size)])
  theory = Theory { size: each(1, 2, 7, 12), ticked: laws }
  var sheet = Sheet(theory)
  finish(edit sheet, Findings(theory, [], 1500), 1500, 1)
  expect Findings(theory, sheet.typed, 0).finished() is some(op)
    and laws.all(law => checks.holds(op, law))
}

test "a drawn table keeps its typed cells and its deductions, and ends complete" (
  seed: u64,
  size: TableSize,
) {
  set_time_limit(120s)
  var rng = random.new(seed)
  var sheet = drawn.sparse_sheet(edit rng, size)

  // As on the page, the findings may come from a deeper search than the one that finishes.
  before = Findings(sheet.theory, sheet.typed, 4 * quick_effort)
  if before.completions.is_empty() { return }
  finish(edit sheet, before, each(0, quick_effort), rng.below(1000))
  after = Findings(sheet.theory, sheet.typed, quick_effort)
  expect sheet.typed[..before.typed.size] == before.typed and after.status() == :complete
  expect after.finished() is some(op) and before.known().all(fact => op.has(fact))
}

test "a table is finished as just the one that's asked for" (seed: u64, size: TableSize) {
  set_time_limit(120s)
  var rng = random.new(seed)
  goal = drawn.table(edit rng, size)
  ticked = Law.all.filter(law => checks.holds(goal, law) and rng.chance(0.8))
  var sheet = Sheet(Theory { size, ticked, identity: checks.identity_of(goal) else 0 })
  typed = rng.sample(operation.cells(size), rng.below(size)).map(cell => goal.fact_at(cell))
  sheet.enter_all(typed)

  finish_as(edit sheet, Findings(sheet.theory, typed, quick_effort), goal, quick_effort)
  expect sheet.typed[..typed.size] == typed
  expect Findings(sheet.theory, sheet.typed, quick_effort).finished() == goal
}

test "a table that's impossible, or plainly complete, is left as it is" {
  example = each(Example.impossible, :game)
  var sheet = example.sheet()
  finish(edit sheet, findings_of(example), quick_effort, 1)
  expect sheet == example.sheet()
}
