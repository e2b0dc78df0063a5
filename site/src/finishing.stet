// Picks one of the ways to finish a table.
import ./algebra/operation { Fact, Operation }
import ./findings { Findings }
import ./logic/theory { has_all, is_completion, is_only_completion, is_the_only_one }
import ./logic/verify
import ./search/cases { Search }
import ./search/survey
import ./sheet { Sheet }

// Types a few more products, after which the laws force all the rest. It does nothing if no way to
// finish the table is known.
pub fn finish(edit sheet: Sheet, findings: Findings, effort: Int, seed: Int) {
  require findings.is_about(sheet.theory, sheet.typed)
  claim sheet.theory == old sheet.theory and sheet.labels == old sheet.labels
  claim every fact in old sheet.typed { sheet.typed.has(fact) }
  claim if not findings.completions.is_empty() {
    any op: Operation { is_only_completion(op, sheet.theory, sheet.typed) }
  }

  fresh = survey.find_completion(sheet.theory, sheet.typed, effort, seed)
  goal = fresh else findings.completions.first() else return
  verify.completion(sheet.theory, sheet.typed, goal)
  finish_as(edit sheet, findings, goal, effort)
}

// Types a few more products, after which the laws force just this table.
pub fn finish_as(edit sheet: Sheet, findings: Findings, goal: Operation, effort: Int) {
  require findings.is_about(sheet.theory, sheet.typed)
  require is_completion(goal, sheet.theory, sheet.typed)
  claim sheet.theory == old sheet.theory and sheet.labels == old sheet.labels
  claim every fact in old sheet.typed { sheet.typed.has(fact) }
  claim is_only_completion(goal, sheet.theory, sheet.typed)

  sheet.enter_all(moves_to(goal, findings) catch _ { panic("a part of a completion was refuted") })

  // This is what the page will work out next.
  forced = Findings(sheet.theory, sheet.typed, effort).finished()
    else panic("the table was left unfinished")
  proof is_the_only_one(goal, forced, sheet.theory, sheet.typed)
}

fn moves_to(goal: Operation, findings: Findings) -> List<Fact> {
  require goal.size == findings.theory.size
  claim if succeeds { has_all(goal, result) }

  var search = Search(findings.theory, findings.typed, 0)
  var moves = List<Fact>()

  // A cell that took an argument by cases is typed too, unless the other moves make it easy.
  for cell in findings.empty_cells() + operation.cells(goal.size) {
    fact = goal.fact_at(cell)
    if search.board.has(fact) { continue }
    search.add_given([fact])
    moves.push(fact)
  }

  moves
}
