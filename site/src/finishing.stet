// Picks one of the ways to finish a table.
import ./algebra/operation { Fact }
import ./findings { Findings }
import ./search/cases { Search }
import ./search/survey

// Returns a few more products to type, after which the laws force all the rest. It's empty if no
// way to finish the table is known.
pub fn finishing_moves(findings: Findings, effort: Int, seed: Int) -> List<Fact> {
  fresh = survey.find_completion(findings.theory, findings.typed, effort, seed)
  goal = fresh else findings.completions.first() else return []
  moves_to(goal, findings) catch _ { panic("a part of a completion was refuted") }
}

fn moves_to(goal: operation.Operation, findings: Findings) -> List<Fact> {
  var search = Search(findings.theory, findings.typed, 0)
  var moves = List<Fact>()

  // A cell that took an argument by cases is typed too, unless the other moves make it easy.
  for cell in findings.empty_cells() + operation.cells(goal.size) {
    fact = goal.fact_at(cell)
    if search.board.has(fact) { continue }
    search.add_given([fact])
    moves.push(fact)
  }

  moves
}
