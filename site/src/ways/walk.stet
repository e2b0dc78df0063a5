// Goes through all the completions of a table, a branch at a time, and leaves out only renamings of
// ones that it does reach. The search says what follows in a branch and where to split it, and
// nothing is dropped on its word alone.
import ../algebra/operation { Element, Fact, Operation, max_size }
import ../algebra/renaming { are_same, same_if_equal, same_in_turn }
import ../logic/argument { Step }
import ../logic/choice { Choice, some_option_holds }
import ../logic/symmetry { Swap, swap_keeps_model }
import ../logic/theory { Theory, has_all, is_model }
import ../logic/verify
import ../search/board { Mark }
import ../search/cases { Search }
import ../search/choices

part proofs/walk

// `start` is how the search's board stood when this branch was split off.
type Branch { facts: List<Fact>, start: Mark }

pub type Walk { pub readonly theory: Theory, open: List<Branch>, search: Search }

// Whether some renaming of a table obeys the laws and has these products.
pub spec fn has_completion_like(theory: Theory, facts: [Fact], op: Operation) -> Bool {
  any twin: Operation {
    is_model(twin, theory) and has_all(twin, facts) and are_same(op, twin)
  }
}

pub spec fn Walk.will_reach(self, op: Operation) -> Bool {
  any branch in @open { has_completion_like(@theory, branch.facts, op) }
}

pub fn Walk.new(theory: Theory, given: [Fact]) -> Walk {
  claim result.theory == theory
  claim every op: Operation {
    if is_model(op, theory) and has_all(op, given) { result.will_reach(op) }
  }

  prove every op: Operation { are_same(op, op) } by { same_if_equal(op, op) }
  search = Search.blank(theory)
  Walk { theory, open: [Branch { facts: given, start: search.board.mark() }], search }
}

// A walk that only visits these finished tables.
pub fn Walk.among(theory: Theory, tables: [Operation]) -> Walk {
  claim result.theory == theory
  claim every op: Operation {
    if any table in tables { is_model(table, theory) and are_same(op, table) } {
      result.will_reach(op)
    }
  }

  search = Search.blank(theory)
  open = tables.map(table => Branch { facts: table.facts(), start: search.board.mark() })
  Walk { theory, open: open.reversed(), search }
}

// The effort that the steps so far have taken.
pub fn Walk.spent(self) -> Int { -@search.effort }

pub fn Walk.is_over(self) -> Bool {
  claim every op: Operation { not (result and @will_reach(op)) }

  @open.is_empty()
}

// Refutes the newest branch, or splits it, or else returns the table that it has become.
pub fn Walk.step(edit self) -> Operation? {
  claim @theory == old @theory
  claim every op: Operation {
    if (old self).will_reach(op) {
      @will_reach(op) or (result is some(found) and are_same(op, found))
    }
  }

  branch = try @open.pop()
  match take follow(@theory, edit @search, branch) {
    :finished(op) => return op
    :split(parts) => @open.append(parts)
  }

  none
}

// A branch that's refuted splits into no parts.
type Outcome = finished(Operation) | split(List<Branch>)

fn follow(theory: Theory, edit search: Search, branch: Branch) -> Outcome {
  claim every op: Operation {
    if has_completion_like(theory, branch.facts, op) {
      match result {
        :finished(found) => are_same(op, found)
        :split(parts) => any part in parts { has_completion_like(theory, part.facts, op) }
      }
    }
  }

  narrowest = search.resume(branch.start, branch.facts) catch refutation {
    verify.contradiction(theory, branch.facts, refutation)
    return :split([])
  }

  known = with_deductions(theory, branch.facts, search.board.steps_since(branch.start))
  choice = choices.keeping_symmetry(search.board)
    else narrowest
    else return :finished(table_of(theory, known))

  if not choice.is_allowed(theory) { panic("the search split where it can't") }
  :split(parts_of(theory, known, choice, search.board.mark()))
}

fn with_deductions(theory: Theory, given: [Fact], steps: [Step]) -> List<Fact> {
  claim every op: Operation {
    if is_model(op, theory) and has_all(op, given) { has_all(op, result) }
  }

  verify.deductions(theory, given, steps)
  given + steps.map(step => step.fact)
}

// There's a part for each option, unless exchanging two elements turns it into an earlier one. The
// first comes last, to be taken first.
fn parts_of(theory: Theory, known: [Fact], choice: Choice, start: Mark) -> List<Branch> {
  require choice.is_allowed(theory)
  claim every op: Operation {
    if has_completion_like(theory, known, op) {
      any part in result { has_completion_like(theory, part.facts, op) }
    }
  }

  cells = cells_of(known)
  var kept = List<Element>()
  for option in 0..theory.size {
    // Each option so far is kept, or has a twin that is.
    invariant every earlier in 0..option {
      any it in kept { stands_for(theory, known, choice, it, earlier) }
    }

    if not kept.any(it => is_twin(theory, known, cells, choice, it, option)) { kept.push(option) }
  }

  var parts = List<Branch>()
  for option in reverse kept {
    parts.push(Branch { facts: known + choice.facts(option), start })
  }

  proof parts_cover(theory, known, choice, kept, parts)
  parts
}

fn is_twin(
  theory: Theory,
  known: [Fact],
  cells: Cells,
  choice: Choice,
  one: Element,
  other: Element,
) -> Bool {
  proved require every fact: Fact {
    if shows(cells, fact) { known.has(fact) }
  }

  claim if result { stands_for(theory, known, choice, one, other) }

  swap = Swap { one, other }
  is_alike = swap.is_allowed(theory)
    and known.all(fact => shows(cells, swap.fact(fact)))
    and choice.facts(one).all(fact => choice.facts(other).has(swap.fact(fact)))
  if is_alike {
    proof twin_stands_for(theory, known, choice, swap)
  }

  is_alike
}

type Cells = [[Element?; max_size]; max_size]

fn shows(cells: Cells, fact: Fact) -> Bool { cells[fact.row][fact.column] == fact.product }

fn cells_of(facts: [Fact]) -> Cells {
  claim every fact: Fact {
    if shows(result, fact) { facts.has(fact) }
  }

  var cells: Cells = [[none; max_size]; max_size]
  for fact in facts { cells[fact.row][fact.column] = fact.product }
  cells
}

fn table_of(theory: Theory, facts: [Fact]) -> Operation {
  claim every op: Operation {
    if has_completion_like(theory, facts, op) { are_same(op, result) }
  }

  cells = cells_of(facts)
  var products = [[Element(0); max_size]; max_size]
  for a in 0..theory.size {
    for b in 0..theory.size { products[a][b] = cells[a][b] else panic("a cell was missed") }
  }

  table = Operation { size: theory.size, products }
  proof full_table_is_alone(theory, facts, table)
  table
}
