import random
import ./algebra/laws { Law }
import ./algebra/operation { Fact, TableSize }
import ./findings { Findings }
import ./logic/argument { Case, Refutation, Split, Step }
import ./logic/inference { Inference, Spread, Triple }
import ./logic/theory { Theory }
import ./names { Names }
import ./prospects { prospects_at }
import ./state/editor { quick_effort }
import ./test_support/drawn
import ./test_support/proofreading { Reader }

// Every part has a different name, so a part that's written in the wrong place shows.
const letters = Notation.plain(Names { all: ["a", "b", "c", "p", "q", "r", "z", "w"] })
const triple = Triple { a: 0, b: 1, c: 2, ab: 3, bc: 4, abc: 6 }
const fan = Spread { a: 0, b: 1, c: 2, ab: 3, bc: 4, ac: 5, abc: 6 }

fn shown(inference: Inference) -> Text { working(letters, Step.by_law(inference)) }

expect shown(:mirror(Fact(0, 1, 3))) == "b·a = a·b = p"
expect shown(:right_identity(0, 1)) == "The identity a leaves b as it is."
expect shown(:left_side(triple)) == "p·c = (a·b)·c = a·(b·c) = a·q = z"
expect shown(:right_side(triple)) == "a·q = a·(b·c) = (a·b)·c = p·c = z"
expect shown(:first_pair(triple)) == "(a·b)·c = a·(b·c) = a·q = z = p·c. Now cancel c on the right."
expect shown(:second_pair(triple)) == "a·(b·c) = (a·b)·c = p·c = z = a·q. Now cancel a on the left."
expect shown(:left_of_spread(fan)) == "p·c = (a·b)·c = (a·c)·(b·c) = r·q = z"
expect shown(:right_of_spread(fan)) == "r·q = (a·c)·(b·c) = (a·b)·c = p·c = z"

// The cell that this inference gives already has w in it.
fn blocked(inference: Inference) -> Text {
  step = Step.by_law(inference)
  conflict(letters, Refutation.by_clash(step.fact, Fact { ..step.fact, product: 7 }).after([step]))
}

expect blocked(:left_side(triple)) == "(a·b)·c = w, but a·(b·c) = z"
expect blocked(:right_side(triple)) == "(a·b)·c = z, but a·(b·c) = w"
expect blocked(:left_of_spread(fan)) == "(a·b)·c = w, but (a·c)·(b·c) = z"
expect blocked(:right_of_spread(fan)) == "(a·b)·c = z, but (a·c)·(b·c) = w"
expect blocked(:mirror(Fact(0, 1, 3))) == "a·b = p, but b·a = w"
expect blocked(:left_identity(0, 1)) == "a·b = w, but a is the identity"
expect blocked(:idempotent(1)) == "b·b = w, but b has to be its own square"
expect blocked(:first_pair(triple)) == "a·b is both p and w"

fn reported(size: TableSize, law: Law, typed: [Fact]) -> Text? {
  conflict(letters, try Findings(Theory { size, ticked: [law] }, typed, 1000).contradiction)
}

expect reported(3, :latin_rows, [Fact(0, 0, 2), Fact(0, 1, 2)])
  == "row a has c twice, at a·b and a·a"

expect reported(3, :latin_columns, [Fact(0, 1, 2), Fact(2, 1, 2)])
  == "column b has c twice, at c·b and a·b"

expect reported(3, :inverses, [Fact(1, 1, 1), Fact(2, 1, 1)]) == "b can't have an inverse"

expect question(letters, :place_in_row(0, 1)) == "Row a needs b somewhere."
expect question(letters, :place_in_column(0, 1)) == "Column a needs b somewhere."
expect question(letters, :inverse(1, 0)) == "Some element has to be the inverse of b."
expect dead_end(letters, :place_in_row(0, 1)) == "row a has no place for b"
expect dead_end(letters, :place_in_column(0, 1)) == "column a has no place for b"

fn drawn_findings(seed: u64, size: TableSize) -> Findings {
  var rng = random.new(seed)
  sheet = drawn.sparse_sheet(edit rng, size)
  Findings(sheet.theory, sheet.typed, quick_effort)
}

test "a contradiction's words lead from the blamed cells alone to a broken law" (
  seed: u64,
  size: TableSize,
) {
  set_time_limit(120s)
  findings = drawn_findings(seed, size)
  refutation = findings.contradiction else return
  Reader { theory: findings.theory, known: refutation.premises }.read_refutation(refutation)
}

test "a deduction's words lead to it from the cells that it cites" (seed: u64, size: TableSize) {
  set_time_limit(120s)
  findings = drawn_findings(seed, size)
  for step in findings.steps {
    var reader = Reader { theory: findings.theory, known: step.premises }
    reader.read_steps([step])
  }

  last = findings.steps.last() else return
  in_full = findings.derivation(last.fact)
  var reader = Reader { theory: findings.theory, known: in_full.typed }
  reader.read_steps(in_full.steps)
  expect reader.known.last() == last.fact and in_full.typed.all(it => findings.typed.has(it))
}

test "the words under an empty cell rule out the products that can't go there" (
  seed: u64,
  size: TableSize,
) {
  set_time_limit(120s)
  findings = drawn_findings(seed, size)
  cell = findings.empty_cells().first() else return
  for option, prospect in prospects_at(findings, cell, 200) {
    :ruled_out(refutation) = prospect else continue
    split = Split { choice: :product(cell), cases: [Case { option, twins: [], refutation }] }
    expect not Reader { theory: findings.theory, known: findings.known() }.read_cases(split)
      .has(option)
  }
}
