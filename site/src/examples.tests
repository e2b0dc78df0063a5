import ./algebra/operation { Operation }
import ./findings { Status }
import ./test_support/samples { findings_of, table_of }

test "each example is as complete as its title says" {
  example = Example.all[each(0..Example.all.size)]
  expected: Status = match example {
    :triangle => :open
    :impossible => :contradictory
    else => :complete
  }

  expect findings_of(example).status() == expected
}

test "the deduced tables are the ones that arithmetic gives" {
  expect table_of(:clock) == Operation.from(12, (a, b) => (a + b) % 12)
  expect table_of(:mirrors) == Operation.from(5, (a, b) => (2 * b + 5 - a) % 5)
  expect table_of(:divisors).row(3) == [0, 1, 0, 3, 1, 3]
}
