import ../algebra/operation { Fact }
import ./theory { Theory }

const triple = Triple { a: 1, b: 2, c: 3, ab: 4, bc: 5, abc: 0 }

test "associativity gives one side of a triple from the other" {
  inference = Inference.left_side(triple)
  expect inference.premises() == [Fact(1, 2, 4), Fact(2, 3, 5), Fact(1, 5, 0)]
  expect inference.conclusion() == Fact(4, 3, 0)
  expect inference.is_allowed(Theory { size: 6, ticked: [:associative] })
  expect not inference.is_allowed(Theory { size: 6, ticked: [:commutative] })
}

test "a group can cancel, but a monoid can't" {
  inference = Inference.second_pair(triple)
  expect inference.is_allowed(Theory { size: 6, ticked: [:associative, :inverses] })
  expect not inference.is_allowed(Theory { size: 6, ticked: [:associative, :identity] })
}
