import ../test_support/samples { metacyclic, table_of }
import ./operation { Operation }

fn name_of(op: Operation) -> Text {
  group = identify(op) else return "not a group"
  "{group.name} #{group.number}"
}

test "every cyclic group is recognized" {
  numbers = List.filled_by(12, i => identify(metacyclic(i + 1, 1))?.number else 0)
  expect numbers == [1, 1, 1, 1, 1, 2, 1, 1, 1, 2, 1, 2]
  expect name_of(metacyclic(3, 4)) == "Cyclic group C₁₂ #2"
}

test "so is each of the other twelve groups" {
  expect name_of(metacyclic(2, 2)) == "Klein four-group C₂ × C₂ #2"
  expect name_of(metacyclic(3, 2, twist: 2)) == "Symmetric group S₃ #1"
  expect name_of(metacyclic(4, 2)) == "Product group C₄ × C₂ #2"
  expect name_of(metacyclic(4, 2, twist: 3)) == "Dihedral group of the square #3"
  expect name_of(table_of(:quaternions)) == "Quaternion group Q₈ #4"
  expect name_of(Operation.from(8, (a, b) => a ^ b)) == "Product group C₂ × C₂ × C₂ #5"
  expect name_of(metacyclic(3, 3)) == "Product group C₃ × C₃ #2"
  expect name_of(metacyclic(5, 2, twist: 4)) == "Dihedral group of the pentagon #1"
  expect name_of(metacyclic(6, 2, twist: 5, carry: 3)) == "Dicyclic group C₃ ⋊ C₄ #1"
  expect name_of(table_of(:tetrahedron)) == "Alternating group A₄ #3"
  expect name_of(metacyclic(6, 2, twist: 5)) == "Dihedral group of the hexagon #4"
  expect name_of(metacyclic(6, 2)) == "Product group C₆ × C₂ #5"
}

expect name_of(table_of(:almost_group)) == "not a group"
