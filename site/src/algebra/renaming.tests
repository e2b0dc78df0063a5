import ./operation { Fact, Operation }

test "a renaming moves the rows, the columns and the products, and can be undone" {
  turn = Renaming {
    size: 3,
    to: [1, 2, 0, 0, 0, 0, 0, 0, 0, 0, 0, 0],
    from: [2, 0, 1, 0, 0, 0, 0, 0, 0, 0, 0, 0],
  }

  smaller = Operation.from(3, (a, b) => min(a, b))
  renamed = turn.operation(smaller)
  expect renamed.row(0) == [0, 1, 2] and renamed.row(1) == [1, 1, 1] and renamed.row(2) == [2, 1, 2]
  expect turn.fact(Fact(0, 1, 0)) == Fact(1, 2, 1)
  expect turn.reversed().operation(renamed) == smaller
}
