import ../test_support/samples { table_of }
import ./operation { Operation }

expect kind_of(Operation.from(1, (_, _) => 0)) == :abelian_group
expect kind_of(Operation.from(5, (a, b) => a * b % 5)) == :commutative_monoid
expect kind_of(Operation.from(3, (a, b) => (a + 3 - b) % 3)) == :quasigroup
expect kind_of(Operation.from(3, (a, _) => (a + 1) % 3)) == :rack
expect kind_of(Operation.from(3, (_, b) => b)) == :band
expect kind_of(Operation.from(3, (_, _) => 0)) == :semigroup

test "where neither of two kinds says more, the one that's listed first is given" {
  // These are also a commutative monoid, a band, a quandle and a quasigroup.
  expect kind_of(Operation.from(3, (a, b) => min(a, b))) == :semilattice
  expect kind_of(Operation.from(3, (a, b) => if a == 0 { b } else { a })) == :monoid
  expect kind_of(Operation.from(3, (a, _) => a)) == :band
  expect kind_of(Operation.from(3, (a, b) => (2 * a + 2 * b) % 3)) == :quandle
}

test "the examples are the kinds that their titles say" {
  expect kind_of(table_of(:quaternions)) == :group
  expect kind_of(table_of(:almost_group)) == :unital_quasigroup
  expect kind_of(table_of(:divisors)) == :semilattice
  expect kind_of(table_of(:mirrors)) == :quandle
  expect kind_of(table_of(:game)) == :magma
}
