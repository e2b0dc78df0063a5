import ../algebra/laws { Law }
import ../algebra/operation { Fact, TableSize }
import ../logic/argument { Refutation }
import ../logic/theory { Theory }
import ./board { Board }

fn drawn(size: TableSize, ticked: List<Law>, given: [Fact]) -> Board {
  var board = Board(Theory { size, ticked })
  for fact in given { board.suppose(fact) }
  add_axioms(edit board)
  draw(edit board)
  board
}

test "the powers of a generator give all of a cyclic group" {
  powers = List.filled_by(11, i => Fact(1, i + 1, (i + 2) % 12))
  board = drawn(12, [:associative, :identity], powers)
  expect board.facts.size == 144
  expect board.facts.all(fact => fact.product == (fact.row + fact.column) % 12)
  expect argument.check_steps(board.theory, powers, board.steps)
}

test "cancelling works whichever of its premises comes last" {
  premises = [Fact(0, 1, 3), Fact(3, 2, 5), Fact(0, 4, 5)]
  last = premises[each(0..3)]
  var board = drawn(6, [:associative, :latin_rows], premises.filter(fact => fact != last))
  board.suppose(last)
  draw(edit board)
  expect board.times(1, 2) == 4
}

test "self-distributivity gives either side from the other" {
  pairs: List<Fact> = [Fact(0, 1, 3), Fact(0, 2, 4), Fact(1, 2, 5)]
  expect drawn(7, [:distributive], pairs + [Fact(3, 2, 6)]).times(4, 5) == 6
  expect drawn(7, [:distributive], pairs + [Fact(4, 5, 6)]).times(3, 2) == 6
}

test "a law that disagrees with the board is a clash" {
  expect drawn(2, [:commutative], [Fact(0, 1, 0), Fact(1, 0, 1)]) fails Refutation { .. }
}

test "rewinding takes back a supposition and all that came of it" {
  var board = drawn(3, [:commutative, :latin_rows], [])
  mark = board.mark()
  board.suppose(Fact(0, 1, 2))
  draw(edit board)
  expect board.rewind(mark).map(step => step.fact) == [Fact(1, 0, 2)]
  expect board.facts.is_empty() and board.clashing(Fact(0, 0, 2)) is none
}

test "either side of a triple gives the other, whichever premise comes last" {
  sides = [Fact(3, 2, 5), Fact(0, 4, 5)]
  premises = [Fact(0, 1, 3), Fact(1, 2, 4), sides[each(0..2)]]
  last = premises[each(0..3)]
  var board = drawn(6, [:associative], premises.filter(fact => fact != last))
  board.suppose(last)
  draw(edit board)
  expect sides.all(fact => board.has(fact))
}
