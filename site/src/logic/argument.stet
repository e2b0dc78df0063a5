// Arguments are plain data, which the search writes, the checker here checks, and the page reads
// out. Each part lists the products that it takes as given, so it can be checked by itself.
import ../algebra/laws
import ../algebra/operation { Element, Fact, Operation }
import ./choice { Choice, some_option_holds }
import ./inference { Inference, inference_is_sound }
import ./symmetry { Swap, swap_stays_impossible }
import ./theory { Theory, follows, has_all, is_impossible, is_model, obeys_required }

part proofs/argument

// Says that `fact` follows from `premises`.
pub data Step { fact: Fact, premises: List<Fact>, reason: Reason }

pub type Reason = by_law(Inference) | last_option(Element, Split)

// Says that `premises` can't all hold, since they lead by `steps` to a conflict.
pub data Refutation { premises: List<Fact>, steps: List<Step>, conflict: Conflict }

pub type Conflict = clash(Fact, Fact) | no_option(Split)

pub data Split { choice: Choice, cases: List<Case> }

// Rules out an option. Its twins are other options that fail by the same argument, once the two
// elements' names are exchanged.
pub data Case { option: Element, twins: List<Element>, refutation: Refutation }

pub fn Step.by_law(inference: Inference) -> Step {
  Step { fact: inference.conclusion(), premises: inference.premises(), reason: :by_law(inference) }
}

pub fn Step.is_axiom(self) -> Bool { @premises.is_empty() and @reason is :by_law(_) }

pub fn Refutation.by_clash(one: Fact, other: Fact) -> Refutation {
  Refutation { premises: [one, other], steps: [], conflict: :clash(one, other) }
}

pub fn Refutation.is_immediate(self) -> Bool { @steps.is_empty() and @conflict is :clash(_, _) }

// Starts the argument further back, by putting in front of it the earlier steps that it needs.
pub fn Refutation.after(take self, take earlier: List<Step>) -> Refutation {
  Refutation { premises, steps, conflict } = take self
  var needed = premises
  var all_steps = steps_behind(edit needed, earlier)
  all_steps.append(steps)
  Refutation { premises: needed, steps: all_steps, conflict }
}

// Picks out the steps that some facts depend on, in order, and replaces the facts with what those
// steps start from.
pub fn steps_behind(edit needed: List<Fact>, take steps: List<Step>) -> List<Step> {
  var kept = List<Step>()
  while steps.pop() is some(step) {
    _ = needed.swap_remove(needed.find(step.fact) else continue)
    for fact in step.premises {
      if not needed.has(fact) { needed.push(fact) }
    }

    kept.push(step)
  }

  kept.reverse()
  kept
}

pub fn Case.covers(self, option: Element) -> Bool { option == @option or @twins.has(option) }

// Whether each step is right, and uses only what's given or was shown before it.
pub fn check_steps(theory: Theory, given: [Fact], steps: [Step]) -> Bool {
  claim if result {
    every step in steps { follows(theory, given, step.fact) }
  }

  for at, step in steps {
    // The earlier steps are known to follow, so this one may lean on them.
    invariant every i in 0..at { follows(theory, given, steps[i].fact) }

    if not step.premises.all(fact => is_known(fact, given, steps[..at])) { return false }
    if not check_step(theory, step) { return false }
  }

  true
}

pub fn check_refutation(theory: Theory, refutation: Refutation) -> Bool {
  claim if result { is_impossible(theory, refutation.premises) }

  (given, steps) = (refutation.premises[..], refutation.steps[..])
  if not check_steps(theory, given, steps) { return false }
  known = given + steps.map(step => step.fact)
  check_conflict(theory, known, refutation.conflict)
}

fn is_known(fact: Fact, given: [Fact], steps: [Step]) -> Bool {
  given.has(fact) or steps.any(step => step.fact == fact)
}

fn check_step(theory: Theory, step: Step) -> Bool {
  claim if result { follows(theory, step.premises, step.fact) }

  match step.reason {
    :by_law(inference) => {
      proof law_step(theory, inference)
      inference.is_allowed(theory)
        and inference.conclusion() == step.fact
        and inference.premises() == step.premises
    }
    :last_option(last, split) => {
      if not split.choice.facts(last).has(step.fact) { return false }
      if not check_split(theory, step.premises, split, last) { return false }
      proof last_option_holds(theory, step.premises, split.choice, last, step.fact)
      true
    }
  }
}

fn check_conflict(theory: Theory, known: [Fact], conflict: Conflict) -> Bool {
  claim if result { is_impossible(theory, known) }

  match conflict {
    :clash(one, other) => {
      if not (known.has(one) and known.has(other) and is_clash(theory, one, other)) { return false }
      proof clash_is_impossible(theory, known, one, other)
    }
    :no_option(split) => {
      if not check_split(theory, known, split, none) { return false }
      proof no_option_is_impossible(theory, known, split.choice)
    }
  }

  true
}

// Two products clash if they fill one cell differently, or repeat an element in a Latin line.
fn is_clash(theory: Theory, one: Fact, other: Fact) -> Bool {
  match (one.row == other.row, one.column == other.column, one.product == other.product) {
    (true, true, false) => true
    (true, false, true) => theory.requires(:latin_rows)
    (false, true, true) => theory.requires(:latin_columns)
    else => false
  }
}

// Whether the cases rule out every option but the one that's spared.
fn check_split(theory: Theory, known: [Fact], split: Split, spared: Element?) -> Bool {
  claim if result { rules_out_others(theory, known, split.choice, spared) }

  for at, case in split.cases {
    invariant every i in 0..at { settles(theory, known, split.choice, split.cases[i]) }

    if not check_case(theory, known, split.choice, case) { return false }
  }

  for option in 0..theory.size {
    if spared != option and not split.cases.any(case => case.covers(option)) { return false }
  }

  split.choice.is_allowed(theory)
}

fn check_case(theory: Theory, known: [Fact], choice: Choice, case: Case) -> Bool {
  claim if result { settles(theory, known, choice, case) }

  if not check_refutation(theory, case.refutation) { return false }
  for option in 0..theory.size {
    if not case.covers(option) { continue }

    // For the case's own option, this swap changes nothing.
    swap = Swap { one: case.option, other: option }
    if not applies_after(swap, theory, case.refutation.premises, known, choice.facts(option)) {
      return false
    }

    proof twin_is_ruled_out(theory, known, choice, swap, case.refutation.premises)
  }

  true
}

fn applies_after(
  swap: Swap,
  theory: Theory,
  premises: [Fact],
  known: [Fact],
  supposed: [Fact],
) -> Bool {
  swap.is_allowed(theory)
    and premises.all(fact => supposed.has(swap.fact(fact)) or known.has(swap.fact(fact)))
}
