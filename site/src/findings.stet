// All that the page knows about a table. The search proposes it, and it only gets into a Findings
// by passing the proved checks, so the claims below hold whatever the search does.
import ./algebra/operation { Cell, Fact, Operation, TableSize }
import ./logic/argument { Refutation, Step, check_refutation, check_steps }
import ./logic/theory { Theory, follows, has_all, is_impossible, is_model, is_only_completion }
import ./logic/verify
import ./search/survey { Survey }

pub type Findings {
  pub readonly theory: Theory,
  pub readonly typed: List<Fact>,
  pub readonly steps: List<Step>,
  pub readonly contradiction: Refutation?,
  pub readonly completions: List<Operation>,
}
  // Every deduced product is in every finished table that has the typed ones and obeys the laws.
  claim every step in @steps { follows(@theory, @typed, step.fact) }
  // That says nothing if there's no such table. Even then, the reasoning uses only what's typed
  // now.
  claim check_steps(@theory, @typed, @steps)
  // A contradiction is only reported if there's really no way to finish the table.
  claim if @contradiction is not none { is_impossible(@theory, @typed) }
  // It names typed products, and has a valid argument from just those to a clash.
  claim if @contradiction is some(refutation) {
    check_refutation(@theory, refutation) and every fact in refutation.premises { @typed.has(fact) }
  }
  claim if @contradiction is some(refutation) { is_impossible(@theory, refutation.premises) }
  // Each completion has the typed products and obeys the laws.
  claim every op in @completions { is_model(op, @theory) and has_all(op, @typed) }
  // The search may give up, but not on a table that's already full.
  claim if fills_table(@theory.size, @typed, @steps) {
    @contradiction is not none or not @completions.is_empty()
  }

spec fn fills(cell: Cell, typed: [Fact], steps: [Step]) -> Bool {
  (any fact in typed { fact.cell() == cell }) or any step in steps { step.fact.cell() == cell }
}

spec fn fills_table(size: TableSize, typed: [Fact], steps: [Step]) -> Bool {
  every cell: Cell {
    if cell.fits(size) { fills(cell, typed, steps) }
  }
}

// Every cell is typed or deduced.
pub spec fn Findings.is_full(self) -> Bool { fills_table(@theory.size, @typed, @steps) }

pub spec fn Findings.can_be_finished(self) -> Bool { not is_impossible(@theory, @typed) }

// Each product that follows is in a cell that's filled.
pub spec fn Findings.misses_nothing(self) -> Bool {
  every fact: Fact {
    if fact.fits(@theory.size) and follows(@theory, @typed, fact) {
      fills(fact.cell(), @typed, @steps)
    }
  }
}

// `open` means that no empty cell is forced, and `unsettled` that the search gave up on some.
pub type Status = contradictory | complete | open | unsettled

// Nothing is carried over from an earlier table, so no deduction can outlive its premises.
pub fn Findings.new(theory: Theory, typed: [Fact], effort: Int) -> Findings {
  claim result.theory == theory and result.typed == typed

  Survey { steps, completions } = survey.survey(theory, typed, effort) catch refutation {
    return contradicted(theory, typed, refutation)
  }

  verify.deductions(theory, typed, steps)
  for op in completions { verify.completion(theory, typed, op) }
  if completions.is_empty() and cells_left(theory.size, typed, steps).is_empty() {
    panic("the search gave up on a full table")
  }

  Findings { theory, typed, steps, contradiction: none, completions }
}

// Anything follows from a contradiction, so only the steps that lead to it are kept.
fn contradicted(theory: Theory, typed: [Fact], take refutation: Refutation) -> Findings {
  claim result.theory == theory and result.typed == typed

  verify.contradiction(theory, typed, refutation)
  verify.deductions(theory, typed, refutation.steps)
  Findings { theory, typed, steps: refutation.steps, contradiction: refutation, completions: [] }
}

pub fn Findings.is_about(self, theory: Theory, typed: [Fact]) -> Bool {
  @theory == theory and @typed == typed
}

pub fn Findings.known(self) -> List<Fact> { @typed + @steps.map(step => step.fact) }

pub fn Findings.step_at(self, cell: Cell) -> read Step? {
  claim if result is some(step) {
    step.fact.cell() == cell and follows(@theory, @typed, step.fact)
  }

  claim (result is not none) == any step in @steps { step.fact.cell() == cell }

  @steps.first_where(step => step.fact.cell() == cell)
}

pub fn Findings.blames(self, cell: Cell) -> Bool {
  claim if result {
    @contradiction is some(refutation)
      and any fact in @typed { fact.cell() == cell and refutation.premises.has(fact) }
  }

  @contradiction is some(refutation) and refutation.premises.any(fact => fact.cell() == cell)
}

// No change to the other cells can mend a contradiction, so long as the blamed ones stay.
pub proof fn blamed_cells_are_enough(findings: Findings, op: Operation) {
  require findings.contradiction is not none and is_model(op, findings.theory)
  claim any fact in findings.typed { findings.blames(fact.cell()) and not op.has(fact) }
}

pub fn Findings.empty_cells(self) -> List<Cell> { cells_left(@theory.size, @typed, @steps) }

fn cells_left(size: TableSize, typed: [Fact], steps: [Step]) -> List<Cell> {
  claim every cell: Cell {
    result.has(cell) == (cell.fits(size) and not fills(cell, typed, steps))
  }

  claim result.is_empty() == fills_table(size, typed, steps)

  known = typed + steps.map(step => step.fact)
  operation.cells(size).filter(cell => not known.any(fact => fact.cell() == cell))
}

// The table, once every cell is filled.
pub fn Findings.finished(self) -> Operation? {
  claim (result is not none) == (@is_full() and @can_be_finished())
  claim if result is some(op) {
    is_model(op, @theory) and has_all(op, @typed) and every step in @steps { op.has(step.fact) }
  }

  claim if result is some(op) { is_only_completion(op, @theory, @typed) }

  if not @empty_cells().is_empty() { return none }
  table = try @completions.first()
  prove every fact: Fact {
    if table.has(fact) {
      @typed.has(fact) or any step in @steps { step.fact == fact }
    }
  } by {
    prove fills(fact.cell(), @typed, @steps)
  }

  table
}

pub fn Findings.status(self) -> Status {
  claim (result == :contradictory) == (@contradiction is not none)
  claim (result == :complete) == (@is_full() and @can_be_finished())
  claim if @is_full() and not @can_be_finished() { result == :contradictory }
  claim if result is :open | :complete { @can_be_finished() and @misses_nothing() }
  claim if result == :open {
    every fact: Fact {
      if @empty_cells().has(fact.cell()) { not follows(@theory, @typed, fact) }
    }
  }

  if @contradiction is not none { return :contradictory }
  empty = @empty_cells()
  if empty.is_empty() { return :complete }
  if empty.all(cell => survey.differ_at(@completions, cell)) { :open } else { :unsettled }
}

// The typed products that a deduction starts from, and the steps that lead from them to it.
pub data Derivation { typed: List<Fact>, steps: List<Step> }

pub fn Findings.derivation(self, fact: Fact) -> Derivation {
  var typed: List<Fact> = [fact]
  steps = argument.steps_behind(edit typed, @steps)
  Derivation { typed, steps }
}

// The deductions whose reasoning uses this product, directly or through others.
pub fn Findings.built_on(self, fact: Fact) -> List<Fact> {
  var built = List<Fact>()
  for step in @steps {
    if step.premises.any(premise => premise == fact or built.has(premise)) { built.push(step.fact) }
  }

  built
}
