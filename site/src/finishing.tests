import ./algebra/checks
import ./algebra/kinds { Kind }
import ./findings { Findings }
import ./logic/theory { Theory }

test "an empty table of every kind can be finished" {
  laws = kinds.laws_of(Kind.all[each(0..Kind.all.size)])
  theory = Theory { size: each(1, 2, 7, 12), ticked: laws }
  moves = finishing_moves(Findings(theory, [], 1500), 1500, 1)
  expect Findings(theory, moves, 0).finished() is some(op)
    and laws.all(law => checks.holds(op, law))
}
