// Goes through all the completions of a table, a branch at a time, and leaves out only renamings of
// ones that it does reach. The search says what follows in a branch and where to split it, and
// nothing is dropped on its word alone.
import ../algebra/operation { Element, Fact, Operation, TableSize, max_size }
import ../algebra/renaming { are_same }
import ../logic/argument { check_refutation, check_steps }
import ../logic/choice { Choice }
import ../logic/symmetry { Swap }
import ../logic/theory { Theory, has_all, is_model }
import ../search/board { Mark }
import ../search/cases { Search }
import ../search/choices

// `start` is how the search's board stood when this branch was split off.
type Branch { facts: List<Fact>, start: Mark }

pub type Walk { pub readonly theory: Theory, open: List<Branch>, search: Search }

// Whether some renaming of a table obeys the laws and has these products.
pub spec fn has_completion_like(theory: Theory, facts: [Fact], op: Operation) -> Bool {
  any twin: Operation {
    is_model(twin, theory) and has_all(twin, facts) and are_same(op, twin)
  }
}

pub spec fn Walk.will_reach(self, op: Operation) -> Bool {
  any branch in @open { has_completion_like(@theory, branch.facts, op) }
}

pub fn Walk.new(theory: Theory, given: [Fact]) -> Walk {
  claim result.theory == theory
  claim every op: Operation {
    if is_model(op, theory) and has_all(op, given) { result.will_reach(op) }
  }

  search = Search.blank(theory)
  Walk { theory, open: [Branch { facts: given, start: search.board.mark() }], search }
}

// The effort that the steps so far have taken.
pub fn Walk.spent(self) -> Int { -@search.effort }

pub fn Walk.is_over(self) -> Bool {
  claim every op: Operation { not (result and @will_reach(op)) }

  @open.is_empty()
}

// Refutes the newest branch, or splits it, or else returns the table that it has become.
pub fn Walk.step(edit self) -> Operation? {
  claim @theory == old @theory
  claim every op: Operation {
    if (old self).will_reach(op) {
      @will_reach(op) or (result is some(found) and are_same(op, found))
    }
  }

  Branch { facts, start } = try @open.pop()
  narrowest = @search.resume(start, facts) catch refutation {
    if not (refutation.premises.all(it => facts.has(it))
        and check_refutation(@theory, refutation)) {
      panic("the search found a contradiction that isn't one")
    }

    return none
  }

  steps = @search.board.steps_since(start)
  if not check_steps(@theory, facts, steps) { panic("the search took a step that doesn't follow") }
  known = facts + steps.map(step => step.fact)
  choice =
    choices.keeping_symmetry(@search.board) else narrowest else return table_of(@theory.size, known)
  if not choice.is_allowed(@theory) { panic("the search split where it can't") }

  for option in reverse unlike_options(@theory, known, choice) {
    @open.push(Branch { facts: known + choice.facts(option), start: @search.board.mark() })
  }

  none
}

// An option is left out if exchanging two elements turns its branch into that of an earlier one.
fn unlike_options(theory: Theory, known: [Fact], choice: Choice) -> List<Element> {
  cells = cells_of(known)
  var kept = List<Element>()
  for option in 0..theory.size {
    is_twin = kept.any(earlier => {
      swap = Swap { one: earlier, other: option }
      swap.is_allowed(theory)
        and known.all(fact => shows(cells, swap.fact(fact)))
        and choice.facts(earlier).all(fact => choice.facts(option).has(swap.fact(fact)))
    })

    if not is_twin { kept.push(option) }
  }

  kept
}

type Cells = [[Element?; max_size]; max_size]

fn shows(cells: Cells, fact: Fact) -> Bool { cells[fact.row][fact.column] == fact.product }

fn cells_of(facts: [Fact]) -> Cells {
  claim every fact: Fact {
    if shows(result, fact) { facts.has(fact) }
  }

  var cells: Cells = [[none; max_size]; max_size]
  for fact in facts { cells[fact.row][fact.column] = fact.product }
  cells
}

fn table_of(size: TableSize, facts: [Fact]) -> Operation {
  cells = cells_of(facts)
  Operation.from(size, (a, b) => cells[a][b] else panic("a cell was missed"))
}
