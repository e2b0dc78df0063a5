import ../algebra/laws { Law }
import ../algebra/operation { Fact }
import ../logic/theory { Theory, is_completion }

const group: List<Law> = [:associative, :inverses]

test "a group of three is forced by its identity alone" {
  var search = Search(Theory { size: 3, ticked: group }, [], 0)
  expect search.board.finished()?.row(1) == some([1, 2, 0])
  expect argument.check_steps(search.board.theory, [], search.board.steps)
}

test "an element's last possible inverse is forced, on both sides" {
  var search = Search(Theory { size: 3, ticked: [:inverses] }, [Fact(1, 1, 1)], 0)
  expect search.board.has(Fact(1, 2, 0)) and search.board.has(Fact(2, 1, 0))
}

test "a group is found at every size" {
  theory = Theory { size: each(1..13), ticked: group }
  var search = Search(theory, [], 100_000)
  expect search.suppose([], any_depth) is :finished(op) and is_completion(op, theory, [])
}

test "a group of odd size has no element of order two" {
  theory = Theory { size: each(5, 7, 9, 11), ticked: group }
  var search = Search(theory, [], 100_000)
  :refuted(refutation) = search.suppose([Fact(1, 1, 0)], any_depth) else panic("it wasn't refuted")
  expect refutation.after(search.board.steps).premises == [Fact(1, 1, 0)]
  expect argument.check_refutation(theory, refutation)
}

test "a search that runs out of effort claims nothing" {
  var search = Search(Theory { size: 11, ticked: group }, [], 2)
  expect search.suppose([], any_depth) is :unsettled
}
