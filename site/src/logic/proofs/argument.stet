// The lemmas behind the checker's claims. Each says why one kind of move in an argument is sound.
part of argument

spec fn is_ruled_out(theory: Theory, known: [Fact], choice: Choice, option: Element) -> Bool {
  every op: Operation {
    not (is_model(op, theory) and has_all(op, known) and has_all(op, choice.facts(option)))
  }
}

spec fn settles(theory: Theory, known: [Fact], choice: Choice, case: Case) -> Bool {
  every option in 0..theory.size {
    if case.covers(option) { is_ruled_out(theory, known, choice, option) }
  }
}

spec fn rules_out_others(theory: Theory, known: [Fact], choice: Choice, spared: Element?) -> Bool {
  choice.is_allowed(theory) and every option in 0..theory.size {
    spared == option or is_ruled_out(theory, known, choice, option)
  }
}

proof fn law_step(theory: Theory, inference: Inference) {
  claim if inference.is_allowed(theory) {
    follows(theory, inference.premises(), inference.conclusion())
  }

  prove every op: Operation {
    if inference.is_allowed(theory) and is_model(op, theory) and has_all(op, inference.premises()) {
      op.has(inference.conclusion())
    }
  } by {
    inference_is_sound(op, theory, inference)
  }
}

proof fn last_option_holds(
  theory: Theory,
  known: [Fact],
  choice: Choice,
  last: Element,
  fact: Fact,
) {
  require rules_out_others(theory, known, choice, last) and choice.facts(last).has(fact)
  claim follows(theory, known, fact)

  prove every op: Operation {
    if is_model(op, theory) and has_all(op, known) { op.has(fact) }
  } by {
    some_option_holds(op, theory, choice)
  }
}

proof fn no_option_is_impossible(theory: Theory, known: [Fact], choice: Choice) {
  require rules_out_others(theory, known, choice, none)
  claim is_impossible(theory, known)

  prove every op: Operation {
    if is_model(op, theory) { not has_all(op, known) }
  } by {
    some_option_holds(op, theory, choice)
  }
}

proof fn clash_is_impossible(theory: Theory, known: [Fact], one: Fact, other: Fact) {
  require known.has(one) and known.has(other) and is_clash(theory, one, other)
  claim is_impossible(theory, known)

  prove every op: Operation {
    if is_model(op, theory) { not (op.has(one) and op.has(other)) }
  } by {
    obeys_required(op, theory, :latin_rows)

    // A Latin row has its product only once, so there's no room in it for the other fact.
    prove if op.has(one) and theory.requires(:latin_rows) {
      laws.is_once_in_row(op, one.row, one.product)
    }

    // The same goes for a Latin column.
    obeys_required(op, theory, :latin_columns)
    prove if op.has(one) and theory.requires(:latin_columns) {
      laws.is_once_in_column(op, one.column, one.product)
    }
  }
}

proof fn twin_is_ruled_out(
  theory: Theory,
  known: [Fact],
  choice: Choice,
  swap: Swap,
  premises: [Fact],
) {
  require is_impossible(theory, premises)
  require applies_after(swap, theory, premises, known, choice.facts(swap.other))
  claim is_ruled_out(theory, known, choice, swap.other)

  prove every op: Operation {
    if is_model(op, theory) and has_all(op, known) { not has_all(op, choice.facts(swap.other)) }
  } by {
    swap_stays_impossible(theory, swap, premises, op)
  }
}
