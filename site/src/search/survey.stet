// Tries to settle every empty cell. A cell is settled once it's shown to be forced, or once two
// finished tables differ in it.
import ../algebra/operation { Cell, Fact, Operation }
import ../logic/argument { Refutation, Step }
import ../logic/theory { Theory }
import ./cases { Outcome, Search, any_depth }

// This is enough to fill the largest table twice.
const first_allowance = 600

pub data Survey { steps: List<Step>, completions: List<Operation> }

type Surveyor { search: Search, effort: Int, completions: List<Operation> = [] }

pub fn survey(theory: Theory, given: [Fact], effort: Int) -> Survey fails Refutation {
  var surveyor = Surveyor { search: Search(theory, given, 0), effort }
  surveyor.settle_all() catch refutation { fail refutation.after(surveyor.search.board.steps) }
  Survey { steps: surveyor.search.board.steps, completions: surveyor.completions }
}

// Looks for one way to finish the table. Different seeds tend to find different ones.
pub fn find_completion(theory: Theory, given: [Fact], effort: Int, seed: Int) -> Operation? {
  search = Search(theory, given, 0, seed: seed) catch _ { return none }
  var surveyor = Surveyor { search, effort }
  surveyor.first_completion() catch _ { none }
}

pub fn differ_at(completions: [Operation], cell: Cell) -> Bool {
  completions.any(op => op.fact_at(cell) != completions[0].fact_at(cell))
}

fn Surveyor.settle_all(edit self) fails Refutation {
  @completions.push(@first_completion() else return)

  // The arguments that have no cases within their cases are the easiest to read, so they go first.
  for cell in @unsettled_cells() { @settle(cell, first_allowance, 0) }

  var allowance = first_allowance
  while @effort > 0 and not @unsettled_cells().is_empty() {
    for cell in @unsettled_cells() { @settle(cell, allowance, any_depth) }
    allowance *= 2
  }
}

// A search that makes a bad early guess can take very long to find that out. So this starts over
// again and again, and lets each attempt run longer than the last.
fn Surveyor.first_completion(edit self) -> Operation? fails Refutation {
  if @search.board.finished() is some(op) { return op }

  var allowance = first_allowance
  while @effort > 0 {
    match take @spend(allowance, search => search.suppose([], any_depth)) {
      :finished(op) => return op
      :refuted(refutation) => fail refutation
      :unsettled => allowance += allowance / 4
    }
  }

  none
}

fn Surveyor.unsettled_cells(self) -> List<Cell> {
  operation.cells(@search.board.theory.size).filter(cell => not @is_settled(cell))
}

fn Surveyor.is_settled(self, cell: Cell) -> Bool {
  @search.board.times(cell.row, cell.column) is not none or differ_at(@completions, cell)
}

// If the cell is forced, it's to the product that it has in the completions so far.
fn Surveyor.settle(edit self, cell: Cell, allowance: Int, depth: Int) fails Refutation {
  if @effort <= 0 or @is_settled(cell) { return }
  usual = @completions[0].fact_at(cell).product
  var split = @search.clashing_cases(:product(cell))
  others = @search.options_left(split).filter(option => option != usual)

  match take @spend(allowance, search => search.rule_out(edit split, others, depth)) {
    none => {
      @search.take_last_option(split, usual)
      _ = @search.fill_in()
    }
    some(:finished(op)) => @completions.push(op)
    some(:refuted(_)) => panic("a table that has a completion was refuted")
    some(:unsettled) => {}
  }
}

// Lets some work use a part of the effort that's left.
fn Surveyor.spend<T: Owned>(edit self, allowance: Int, work: fn(edit Search) -> T) -> T {
  granted = min(allowance, @effort)
  @search.effort = granted
  answer = work(edit @search)
  @effort -= granted - @search.effort
  answer
}
