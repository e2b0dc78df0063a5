// All that the page knows about a table. The search proposes it, and it only gets into a Findings
// by passing the proved checks, so the claims below hold whatever the search does.
import ./algebra/operation { Cell, Fact, Operation }
import ./logic/argument { Refutation, Step, check_refutation, check_steps }
import ./logic/theory { Theory, follows, has_all, is_completion, is_impossible, is_model }
import ./search/survey { Survey }

pub type Findings {
  pub readonly theory: Theory,
  pub readonly typed: List<Fact>,
  pub readonly steps: List<Step>,
  pub readonly contradiction: Refutation?,
  pub readonly completions: List<Operation>,
}
  // Every deduced product is in every finished table that has the typed ones and obeys the laws.
  claim every step in @steps { follows(@theory, @typed, step.fact) }
  // A contradiction is only reported if there's really no way to finish the table.
  claim if @contradiction is not none { is_impossible(@theory, @typed) }
  // It names typed products, and has a valid argument from just those to a clash.
  claim if @contradiction is some(refutation) {
    check_refutation(@theory, refutation) and every fact in refutation.premises { @typed.has(fact) }
  }
  // Each completion has the typed products and obeys the laws.
  claim every op in @completions { is_model(op, @theory) and has_all(op, @typed) }

// `open` means that no empty cell is forced, and `unsettled` that the search gave up on some.
pub type Status = contradictory | complete | open | unsettled

// Nothing is carried over from an earlier table, so no deduction can outlive its premises.
pub fn Findings.new(theory: Theory, typed: [Fact], effort: Int) -> Findings {
  claim result.theory == theory and result.typed == typed

  Survey { steps, completions } = survey.survey(theory, typed, effort) catch refutation {
    return contradicted(theory, typed, refutation)
  }

  if not check_steps(theory, typed, steps) { panic("the search took a step that doesn't follow") }
  if not completions.all(op => is_completion(op, theory, typed)) {
    panic("the search finished a table wrongly")
  }

  Findings { theory, typed, steps, contradiction: none, completions }
}

// Anything follows from a contradiction, so only the steps that lead to it are kept.
fn contradicted(theory: Theory, typed: [Fact], take refutation: Refutation) -> Findings {
  claim result.theory == theory and result.typed == typed

  is_valid = refutation.premises.all(fact => typed.has(fact))
    and check_refutation(theory, refutation)
    and check_steps(theory, typed, refutation.steps)
  if not is_valid { panic("the search found a contradiction that isn't one") }
  Findings { theory, typed, steps: refutation.steps, contradiction: refutation, completions: [] }
}

pub fn Findings.known(self) -> List<Fact> { @typed + @steps.map(step => step.fact) }

pub fn Findings.step_at(self, cell: Cell) -> read Step? {
  @steps.first_where(step => step.fact.cell() == cell)
}

pub fn Findings.blames(self, cell: Cell) -> Bool {
  @contradiction is some(refutation) and refutation.premises.any(fact => fact.cell() == cell)
}

pub fn Findings.empty_cells(self) -> List<Cell> {
  known = @known()
  operation.cells(@theory.size).filter(cell => not known.any(fact => fact.cell() == cell))
}

// The table, once every cell is filled.
pub fn Findings.finished(self) -> Operation? {
  claim if result is some(op) {
    is_model(op, @theory) and has_all(op, @typed) and every step in @steps { op.has(step.fact) }
  }

  if @empty_cells().is_empty() { @completions.first() } else { none }
}

pub fn Findings.status(self) -> Status {
  claim if result == :open {
    every fact: Fact {
      if @empty_cells().has(fact.cell()) { not follows(@theory, @typed, fact) }
    }
  }

  if @contradiction is not none { return :contradictory }
  empty = @empty_cells()
  if empty.is_empty() { return :complete }
  if empty.all(cell => survey.differ_at(@completions, cell)) { :open } else { :unsettled }
}

// The typed products that a deduction starts from, and the steps that lead from them to it.
pub data Derivation { typed: List<Fact>, steps: List<Step> }

pub fn Findings.derivation(self, fact: Fact) -> Derivation {
  var typed: List<Fact> = [fact]
  steps = argument.steps_behind(edit typed, @steps)
  Derivation { typed, steps }
}

// The deductions whose reasoning uses this product, directly or through others.
pub fn Findings.built_on(self, fact: Fact) -> List<Fact> {
  var built = List<Fact>()
  for step in @steps {
    if step.premises.any(premise => premise == fact or built.has(premise)) { built.push(step.fact) }
  }

  built
}
