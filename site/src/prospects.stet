// What would come of putting each element in an empty cell.
import ./algebra/operation { Cell, Element, Fact }
import ./findings { Findings }
import ./logic/argument { Refutation, check_refutation }
import ./logic/theory { is_impossible }
import ./logic/verify
import ./search/cases { Outcome, Search, any_depth }

pub type Prospect = possible | ruled_out(Refutation) | unsettled

// A product is only called possible if some finished table has it, and ruled out if none does.
// The argument against it is valid, and starts from it and the filled cells.
pub spec fn is_right(findings: Findings, fact: Fact, prospect: Prospect) -> Bool {
  match prospect {
    :possible => not is_impossible(findings.theory, findings.typed + [fact])
    :ruled_out(why) => is_impossible(findings.theory, findings.typed + [fact])
      and check_refutation(findings.theory, why)
      and every premise in why.premises { premise == fact or findings.known().has(premise) }
    :unsettled => true
  }
}

// Returns a prospect for each element, or nothing if the table already has a contradiction.
pub fn prospects_at(findings: Findings, cell: Cell, effort_each: Int) -> List<Prospect> {
  claim result.size == if findings.contradiction is none { findings.theory.size } else { 0 }
  claim every a in 0..result.size {
    is_right(findings, Fact(cell.row, cell.column, a), result[a])
  }

  if findings.contradiction is not none { return [] }
  var search = Search(findings.theory, findings.known(), 0) catch _ {
    panic("a contradiction was missed")
  }

  var all = List<Prospect>()
  for a in 0..findings.theory.size {
    fact = Fact(cell.row, cell.column, a)
    search.effort = effort_each
    all.push(checked(findings, fact, try_out(edit search, findings, fact)))
  }

  all
}

fn try_out(edit search: Search, findings: Findings, fact: Fact) -> Outcome {
  if findings.completions.first_where(op => op.has(fact)) is some(op) { return :finished(op) }
  search.suppose([fact], any_depth)
}

fn checked(findings: Findings, fact: Fact, take outcome: Outcome) -> Prospect {
  claim is_right(findings, fact, result)

  match take outcome {
    :finished(op) => {
      verify.completion(findings.theory, findings.typed + [fact], op)
      :possible
    }
    :refuted(refutation) => {
      verify.contradiction(findings.theory, findings.known() + [fact], refutation)
      :ruled_out(refutation)
    }
    :unsettled => :unsettled
  }
}
