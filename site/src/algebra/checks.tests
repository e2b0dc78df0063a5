import ./laws { Law }
import ./operation { Operation }

fn laws_obeyed(op: Operation) -> List<Law> { Law.all.filter(law => holds(op, law)) }

test "addition modulo 12 obeys the laws of an abelian group, and no others" {
  op = Operation.from(12, (a, b) => (a + b) % 12)
  expect laws_obeyed(op)
    == [:associative, :identity, :inverses, :commutative, :latin_rows, :latin_columns]
  expect inverses_of(op, 5, 0) == [7]
}

test "an identity has to work from both sides" {
  subtraction = Operation.from(3, (a, b) => (a + 3 - b) % 3)
  expect counterexample(subtraction, :identity) == :no_identity([1, 0, 0])
  expect counterexample(subtraction, :associative) == :not_associative(0, 0, 1)
  expect counterexample(subtraction, :commutative) == :not_commutative(0, 1)
}

test "the identity needn't come first, and zero has no inverse" {
  op = Operation.from(5, (a, b) => a * b % 5)
  expect identity_of(op) == 1
  expect counterexample(op, :inverses) == :no_inverse(0, 1)
  expect counterexample(op, :latin_rows) == :not_once_in_row(0, 0)
}

test "reflections are self-distributive, and only their columns are Latin" {
  op = Operation.from(4, (a, b) => (2 * b + 4 - a) % 4)
  expect laws_obeyed(op) == [:latin_columns, :idempotent, :distributive]
}

test "one wrong cell in the last corner is noticed" {
  op = Operation.from(12, (a, b) => if a == 11 and b == 11 { 3 } else { (a + b) % 12 })
  expect counterexample(op, :associative) == :not_associative(1, 10, 11)
}
