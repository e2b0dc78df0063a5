import ../algebra/operation { Operation }
import ./theory { Theory }

test "a swap renames the rows, the columns and the products" {
  swapped = Swap { one: 1, other: 2 }.operation(Operation.from(4, (a, b) => (a + b) % 4))
  expect swapped.row(1) == [1, 0, 3, 2]
  expect swapped.row(2) == [2, 3, 1, 0]
}

test "the identity can't be swapped while a law names it" {
  swap = Swap { one: 0, other: 2 }
  expect swap.is_allowed(Theory { size: 3, ticked: [:associative] })
  expect not swap.is_allowed(Theory { size: 3, ticked: [:inverses] })
}
