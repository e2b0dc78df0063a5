import ../test_support/samples { table_of }
import ./operation { Element, Operation, elements }

type Five = Int where 0 <= it < 5

test "the substructures are the closed subsets, each with its fewest generators" (
  changes: List<(Five, Five, Five)>,
) {
  // With no changes every subset is closed, and each change spoils some.
  op = Operation.from(5, (a, b) => changes.first_where(it => (it.0, it.1) == (a, b))?.2 else a)
  subsets = List.filled_by(31, bits => elements(5).filter(a => ((bits + 1) >> a) % 2 == 1))
  closed = subsets.filter(set => set.all(a => set.all(b => set.has(op.times(a, b)))))
  found = all_substructures(op)
  expect found.map(it => it.members).sorted() == closed.sorted()
  for it in found {
    expect generated_by(op, it.generators) == it.members
    expect subsets.all(set => set.size >= it.generators.size or generated_by(op, set) != it.members)
  }
}

test "the rotations of a tetrahedron have no subgroup of six, and three normal ones" {
  op = table_of(:tetrahedron)
  subgroups = all_substructures(op).map(it => it.members)
  expect subgroups.map(it => it.size) == [1, 2, 2, 2, 3, 3, 3, 3, 4, 12]
  expect subgroups.filter(it => is_normal(op, it)).map(it => it.size) == [1, 4, 12]
  expect center(op) == [0]
}

expect center(table_of(:quaternions)) == [0, 1]
expect all_substructures(Operation.from(12, (a, _) => a)).size == 4095
