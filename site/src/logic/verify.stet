// The checks that the search's answers have to pass. The search isn't proved, so the claims about
// findings, prospects, finishing and the list can only be proved of an answer that has come through
// here. A wrong one is a bug in the search, and an error is better than a wrong table.
import ../algebra/operation { Fact, Operation }
import ./argument { Refutation, Step, check_refutation, check_steps }
import ./theory { Theory, has_all, is_completion, is_impossible, is_model }

pub fn completion(theory: Theory, given: [Fact], op: Operation) {
  claim is_model(op, theory) and has_all(op, given)

  if not is_completion(op, theory, given) { panic("the search finished a table wrongly") }
}

pub fn deductions(theory: Theory, given: [Fact], steps: [Step]) {
  claim check_steps(theory, given, steps)

  if not check_steps(theory, given, steps) { panic("the search took a step that doesn't follow") }
}

// A valid argument shows nothing about these products unless it starts from them alone.
pub fn contradiction(theory: Theory, given: [Fact], refutation: Refutation) {
  claim check_refutation(theory, refutation)
    and every fact in refutation.premises { given.has(fact) }
  claim is_impossible(theory, given)

  is_grounded = refutation.premises.all(fact => given.has(fact))
  if not (is_grounded and check_refutation(theory, refutation)) {
    panic("the search found a contradiction that isn't one")
  }
}
