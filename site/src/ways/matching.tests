import random
import ../algebra/operation { Fact, Operation, TableSize }
import ../test_support/brute_force { renamings, shape_of }
import ../test_support/drawn { SizeUpToFive, shuffled }
import ../test_support/samples { metacyclic }

fn is_same(one: Operation, other: Operation) -> Bool { Colored(one).is_same_as(Colored(other)) }

test "a shuffled table is the same" (seed: u64, size: TableSize) {
  var rng = random.new(seed)
  op = drawn.table(edit rng, size)
  expect is_same(op, shuffled(edit rng, op))
}

test "two tables are the same just when some order of the elements shows it" (
  seed: u64,
  size: SizeUpToFive,
) {
  var rng = random.new(seed)
  one = drawn.table(edit rng, size)
  var near = shuffled(edit rng, one)
  near.products[rng.below(size)][rng.below(size)] = rng.below(size)
  for other in [near, drawn.table(edit rng, size)] {
    expect is_same(one, other) == (shape_of(one) == shape_of(other))
  }
}

test "mirror images aren't the same, and nor are tables of different sizes" {
  expect not is_same(Operation.from(2, (a, _) => a), Operation.from(2, (_, b) => b))
  expect not is_same(Operation.from(2, (a, _) => a), Operation.from(3, (a, _) => a))
}

// The elements form rings of this length, and a·b is b if it's next to a, or else a.
fn rings(length: Int) -> Operation {
  Operation.from(12, (a, b) => {
    is_next = a / length == b / length
      and ((a + 1) % length == b % length or (b + 1) % length == a % length)
    if is_next { b } else { a }
  })
}

test "tables whose elements all look alike are told apart, with or without colors" {
  (one, other) = (each(3, 4, 6, 12), each(3, 4, 6, 12))
  var rng = random.new(1)
  facts = operation.cells(12).map(cell => rings(one).fact_at(cell))
  expect (renamed_to_have(shuffled(edit rng, rings(other)), facts) is not none) == (one == other)
  expect is_same(rings(one), shuffled(edit rng, rings(other))) == (one == other)
}

// Only the last element moves any other, and it turns the first seven in one ring or in two.
fn turning(first_ring: Int) -> Operation {
  Operation.from(12, (a, b) => {
    if b != 11 or a >= 7 { return a }
    if a == first_ring - 1 { 0 } else if a == 6 { first_ring } else { a + 1 }
  })
}

test "elements that are alike don't hide a renaming, or a difference" (seed: u64) {
  var rng = random.new(seed)
  expect is_same(turning(3), shuffled(edit rng, turning(4)))
  expect not is_same(turning(3), shuffled(edit rng, turning(7)))
}

test "a table is renamed to have some products whenever it can be" (seed: u64, size: SizeUpToFive) {
  var rng = random.new(seed)
  op = drawn.table(edit rng, size)
  facts = List.filled_by(rng.below(5), _ => Fact(rng.below(size), rng.below(size), rng.below(size)))
  if renamed_to_have(op, facts) is some(renamed) {
    expect shape_of(renamed) == shape_of(op) and facts.all(fact => renamed.has(fact))
  } else {
    expect not renamings(op).any(it => facts.all(f => it[f.row * size + f.column] == f.product))
  }
}

test "products that no renaming has are refused quickly, though they mention only the last elements" {
  expect renamed_to_have(metacyclic(12, 1), [Fact(8, 9, 10), Fact(9, 8, 11)]) is none
}
