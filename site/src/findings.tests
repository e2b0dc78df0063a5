import random
import ./algebra/laws { Law }
import ./algebra/operation { Cell, Fact, Operation }
import ./examples { Example }
import ./logic/theory { Theory, is_completion }
import ./prospects
import ./state/editor { deep_effort }
import ./test_support/brute_force
import ./test_support/drawn { ElementOfThree }
import ./test_support/samples { findings_of }

const plenty = 100_000
const group: List<Law> = [:associative, :inverses]

type Middling = Int where 4 <= it <= 6

// Tries every way to fill the empty cells of a table of three.
fn all_completions(theory: Theory, typed: [Fact]) -> List<Operation> {
  var found = List<Operation>()
  for number in 0..3.pow(9 - typed.size) {
    var digits = number
    op = Operation.from(3, (row, column) => {
      if typed.first_where(fact => fact.cell() == Cell { row, column }) is some(fact) {
        return fact.product
      }

      digit = digits % 3
      digits /= 3
      digit
    })

    if is_completion(op, theory, typed) { found.push(op) }
  }

  found
}

test "exactly the cells that all completions share are filled" (
  laws: [Law; 3],
  identity: ElementOfThree,
  entries: [(ElementOfThree, ElementOfThree, ElementOfThree); 4],
) {
  set_time_limit(120s)
  var typed = List<Fact>()
  for (a, b, product) in entries {
    if not typed.any(fact => fact.row == a and fact.column == b) { typed.push(Fact(a, b, product)) }
  }

  theory = Theory { size: 3, ticked: laws[..], identity }
  all = all_completions(theory, typed)
  findings = Findings(theory, typed, plenty)
  expect (findings.status() == :contradictory) == all.is_empty()
  first = all.first() else return
  shared =
    operation.cells(3).map(cell => first.fact_at(cell)).filter(fact => all.all(op => op.has(fact)))
  expect findings.known().sorted_by(fact => (fact.row, fact.column)) == shared
  expect findings.status() == if all.size == 1 { Status.complete } else { :open }

  for cell in findings.empty_cells() {
    for a, prospect in prospects.prospects_at(findings, cell, plenty) {
      is_used = all.any(op => op.fact_at(cell).product == a)
      expect if is_used { prospect is :possible } else { prospect is :ruled_out(_) }
    }
  }
}

test "the search agrees with brute force on tables of four to six" (seed: u64, size: Middling) {
  set_time_limit(120s)
  var rng = random.new(seed)
  sheet = drawn.sparse_sheet(edit rng, size)
  (theory, typed) = (sheet.theory, sheet.typed)
  findings = Findings(theory, typed, deep_effort)
  shared = brute_force.shared_products(theory, typed) else {
    expect findings.status() == :contradictory
    return
  }

  expect findings.known().sorted_by(fact => (fact.row, fact.column)) == shared
  expect findings.status() == if shared.size == size * size { Status.complete } else { :open }

  cell = rng.choice(findings.empty_cells()) else return
  all = prospects.prospects_at(findings, cell, plenty)
  for a in 0..size {
    is_used = brute_force.can_finish(theory, typed + [Fact(cell.row, cell.column, a)])
    expect if is_used { all[a] is :possible } else { all[a] is :ruled_out(_) }
  }
}

// Any other status is proved to miss nothing, so this needs no brute force, and can try enough
// sheets to meet the few hard ones.
test "the search doesn't give up on a table of four to six" (seed: u64, size: Middling) {
  set_time_limit(120s)
  var rng = random.new(seed)
  for _ in 0..30 {
    sheet = drawn.sparse_sheet(edit rng, size)
    expect Findings(sheet.theory, sheet.typed, deep_effort).status() != :unsettled
  }
}

// Most contradictions in a drawn sheet are plain clashes, but many of these take cases to show.
test "any other product in a forced cell is a contradiction" (seed: u64, size: Middling) {
  set_time_limit(120s)
  var rng = random.new(seed)
  sheet = drawn.sparse_sheet(edit rng, size)
  for step in Findings(sheet.theory, sheet.typed, deep_effort).steps {
    wrong = Fact { ..step.fact, product: (step.fact.product + rng.between(1, size - 1)) % size }
    expect Findings(sheet.theory, sheet.typed + [wrong], deep_effort).status() == :contradictory
  }
}

test "a cell that needs an argument by cases is filled" {
  // If a·a = e in a group of four, then b·b is e or a, but a·b has to be c.
  findings = Findings(Theory { size: 4, ticked: group }, [Fact(1, 1, 0)], plenty)
  expect findings.known().has(Fact(1, 2, 3))
  expect findings.empty_cells().size == 4 and findings.status() == :open
}

test "a contradiction leaves out the typed cells that have no part in it" {
  typed = [Fact(0, 0, 2), Fact(0, 1, 1), Fact(1, 0, 2), Fact(2, 2, 0)]
  findings = Findings(Theory { size: 3, ticked: [:commutative] }, typed, plenty)
  expect findings.contradiction?.premises.sorted_by(fact => fact.row)
    == some([Fact(0, 1, 1), Fact(1, 0, 2)])
}

test "a search that's cut short says so" {
  expect Findings(Theory { size: 12, ticked: group }, [], 1).status() == :unsettled
}

test "a full table is judged, even with no effort to spend" {
  theory = Theory { size: 2, ticked: [:associative] }
  most: List<Fact> = [Fact(0, 0, 1), Fact(0, 1, 0), Fact(1, 0, 0)]
  expect Findings(theory, most + [Fact(1, 1, 1)], 0).status() == :complete
  expect Findings(theory, most + [Fact(1, 1, 0)], 0).status() == :contradictory
}

test "each cell's derivation is a valid argument from typed cells alone" {
  findings = findings_of(each(Example.quaternions, :almost_group, :mirrors, :divisors))
  for step in findings.steps {
    Derivation { typed, steps } = findings.derivation(step.fact)
    expect typed.all(fact => findings.typed.has(fact)) and steps.last()?.fact == step.fact
    expect argument.check_steps(findings.theory, typed, steps)
  }
}

test "whatever part of a real table is typed, the deductions agree with the rest" (
  example: Example,
  kept: List<Cell>,
) {
  set_time_limit(120s)
  whole = findings_of(example)
  op = whole.completions.first() else return
  typed = operation.cells(op.size).filter(cell => kept.has(cell)).map(cell => op.fact_at(cell))
  findings = Findings(whole.theory, typed, 500)
  expect findings.contradiction is none and findings.steps.all(step => op.has(step.fact))
}
