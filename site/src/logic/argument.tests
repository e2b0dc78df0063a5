import ../algebra/operation { Cell, Fact }
import ./theory { Theory }

const latin = Theory { size: 3, ticked: [:latin_rows] }
const row_so_far: List<Fact> = [Fact(0, 0, 0), Fact(0, 1, 1)]

// The first row's last cell can't repeat the element that's in this column.
fn no_repeat(column: Element, twins: List<Element> = []) -> Case {
  Case {
    option: column,
    twins,
    refutation: Refutation.by_clash(Fact(0, 2, column), Fact(0, column, column)),
  }
}

fn last_in_row(cases: List<Case>) -> Step {
  split = Split { choice: :product(Cell { row: 0, column: 2 }), cases }
  Step { fact: Fact(0, 2, 2), premises: row_so_far, reason: :last_option(2, split) }
}

test "the last option is forced once all the others are ruled out" {
  expect check_steps(latin, row_so_far, [last_in_row([no_repeat(0), no_repeat(1)])])
  expect not check_steps(latin, row_so_far, [last_in_row([no_repeat(0)])])
}

test "a step needs its premises and its law" {
  step = last_in_row([no_repeat(0), no_repeat(1)])
  expect not check_steps(latin, row_so_far[..1], [step])
  expect not check_steps(Theory { size: 3, ticked: [:latin_columns] }, row_so_far, [step])
}

test "a twin is refused if the swapped premises aren't known" {
  expect not check_steps(latin, row_so_far, [last_in_row([no_repeat(0, twins: [1])])])
}

test "two steps can't prop each other up" {
  theory = Theory { size: 2, ticked: [:commutative] }
  steps = [Step.by_law(:mirror(Fact(0, 1, 1))), Step.by_law(:mirror(Fact(1, 0, 1)))]
  expect check_steps(theory, [Fact(0, 1, 1)], steps)
  expect not check_steps(theory, [], steps)
}

test "a product doesn't clash with itself" {
  expect check_refutation(latin, Refutation.by_clash(Fact(0, 0, 1), Fact(0, 0, 2)))
  expect not check_refutation(latin, Refutation.by_clash(Fact(0, 0, 1), Fact(0, 0, 1)))
}
