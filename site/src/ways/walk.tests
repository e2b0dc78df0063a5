import random
import ../logic/theory { is_completion }
import ../test_support/brute_force { all_completions, shape_of }
import ../test_support/drawn { SizeUpToThree }

fn reached(theory: Theory, given: [Fact]) -> List<Operation> {
  var walk = Walk(theory, given), found = List<Operation>()
  while not walk.is_over() {
    if walk.step() is some(op) { found.push(op) }
  }

  found
}

fn shapes(tables: [Operation]) -> Set<List<Int>> { Set.of(tables.map(shape_of)) }

test "a walk reaches every shape of completion, and nothing else" (seed: u64, size: SizeUpToThree) {
  set_time_limit(120s)
  var rng = random.new(seed)
  sheet = drawn.sparse_sheet(edit rng, size)
  found = reached(sheet.theory, sheet.typed)
  expect found.all(op => is_completion(op, sheet.theory, sheet.typed))
  expect shapes(found) == shapes(all_completions(sheet.theory, sheet.typed))
}

test "of the 2,760 groups of eight that have e as their identity, it reaches only a few" {
  expect 5 <= reached(Theory { size: 8, ticked: [:associative, :inverses] }, []).size <= 100
}

expect reached(Theory { size: 2, ticked: [:identity, :idempotent, :latin_rows] }, []) == []
