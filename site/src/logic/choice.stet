// A question that every finished table answers with one of its elements. If all but one of the
// options can be ruled out then that one is forced, and if they all can there's a contradiction.
import ../algebra/laws
import ../algebra/operation { Cell, Element, Fact, Operation }
import ./theory { Theory, has_all, is_model, obeys_required }

pub type Choice =
  | product(Cell)
  | place_in_row(row: Element, product: Element)
  | place_in_column(column: Element, product: Element)
  | inverse(element: Element, identity: Element)

// The products that a table has if this option is its answer.
pub fn Choice.facts(self, option: Element) -> List<Fact> {
  match self {
    :product(cell) => [Fact(cell.row, cell.column, option)]
    :place_in_row(row, product) => [Fact(row, option, product)]
    :place_in_column(column, product) => [Fact(option, column, product)]
    :inverse(a, e) => [Fact(a, option, e), Fact(option, a, e)]
  }
}

pub fn Choice.is_allowed(self, theory: Theory) -> Bool {
  n = theory.size
  match self {
    :product(cell) => cell.row < n and cell.column < n
    :place_in_row(a, b) => theory.requires(:latin_rows) and a < n and b < n
    :place_in_column(a, b) => theory.requires(:latin_columns) and a < n and b < n
    :inverse(a, e) => theory.requires(:inverses) and a < n and e == theory.identity
  }
}

pub proof fn some_option_holds(op: Operation, theory: Theory, choice: Choice) {
  require is_model(op, theory) and choice.is_allowed(theory)
  claim any option in 0..theory.size { has_all(op, choice.facts(option)) }

  match choice {
    :product(cell) => {
      prove has_all(op, choice.facts(op.times(cell.row, cell.column)))
    }
    :place_in_row(row, product) => {
      obeys_required(op, theory, :latin_rows)
      prove laws.is_once_in_row(op, row, product)
    }
    :place_in_column(column, product) => {
      obeys_required(op, theory, :latin_columns)
      prove laws.is_once_in_column(op, column, product)
    }
    :inverse(a, e) => { prove laws.has_inverse(op, a, e) }
  }
}
