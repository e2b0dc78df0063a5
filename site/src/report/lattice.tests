import ../algebra/operation { Operation }
import ../algebra/substructures { all_substructures }
import ../test_support/samples { table_of }

fn drawn(op: Operation) -> Lattice { lay_out(all_substructures(op)) else panic("it wasn't drawn") }

test "the clock's subgroups are joined where one's size is a prime times the other's" {
  sizes = [1, 2, 3, 4, 6, 12]
  joined = drawn(table_of(:clock)).lines.map(line => (sizes[line.lower], sizes[line.upper]))
  expect joined == [(1, 2), (1, 3), (2, 4), (2, 6), (3, 6), (4, 12), (6, 12)]
}

test "a line runs from one node to another, and through none" {
  lattice = drawn(each(table_of(:tetrahedron), Operation.from(8, (a, b) => a ^ b)))
  for line in lattice.lines {
    expect line.points.filter(point => lattice.nodes.has(point))
      == [lattice.nodes[line.lower], lattice.nodes[line.upper]]
  }
}

expect lay_out(all_substructures(Operation.from(5, (a, _) => a))) is none
