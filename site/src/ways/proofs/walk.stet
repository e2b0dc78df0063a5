// Why a walk loses no completion when it splits a branch or ends one.
part of walk

// Whether each completion that takes the second option is a renaming of one that takes the first.
spec fn stands_for(
  theory: Theory,
  known: [Fact],
  choice: Choice,
  one: Element,
  other: Element,
) -> Bool {
  one == other or every op: Operation {
    if is_model(op, theory) and has_all(op, known) and has_all(op, choice.facts(other)) {
      any twin: Operation {
        is_model(twin, theory)
          and has_all(twin, known)
          and has_all(twin, choice.facts(one))
          and are_same(op, twin)
      }
    }
  }
}

proof fn twin_stands_for(theory: Theory, known: [Fact], choice: Choice, swap: Swap) {
  require swap.is_allowed(theory) and every fact in known { known.has(swap.fact(fact)) }
  require every fact in choice.facts(swap.one) { choice.facts(swap.other).has(swap.fact(fact)) }
  claim stands_for(theory, known, choice, swap.one, swap.other)

  prove every op: Operation {
    if is_model(op, theory) and has_all(op, known) and has_all(op, choice.facts(swap.other)) {
      any twin: Operation {
        is_model(twin, theory)
          and has_all(twin, known)
          and has_all(twin, choice.facts(swap.one))
          and are_same(op, twin)
      }
    }
  } by {
    swap_keeps_model(theory, swap, op)
    prove has_all(swap.operation(op), known) and has_all(swap.operation(op), choice.facts(swap.one))
  }
}

spec fn is_part(part: Branch, known: [Fact], supposed: [Fact]) -> Bool {
  every fact in part.facts { known.has(fact) or supposed.has(fact) }
}

proof fn parts_cover(
  theory: Theory,
  known: [Fact],
  choice: Choice,
  kept: [Element],
  parts: [Branch],
) {
  require choice.is_allowed(theory)
  require every option in 0..theory.size {
    any it in kept { stands_for(theory, known, choice, it, option) }
  }

  require every it in kept {
    any part in parts { is_part(part, known, choice.facts(it)) }
  }

  claim every op: Operation {
    if has_completion_like(theory, known, op) {
      any part in parts { has_completion_like(theory, part.facts, op) }
    }
  }

  prove every op: Operation {
    every twin: Operation {
      if is_model(twin, theory) and has_all(twin, known) and are_same(op, twin) {
        any part in parts { has_completion_like(theory, part.facts, op) }
      }
    }
  } by {
    some_option_holds(twin, theory, choice)
    same_if_equal(twin, twin)
    prove every third: Operation {
      if are_same(twin, third) { are_same(op, third) }
    } by {
      same_in_turn(op, twin, third)
    }
  }
}

proof fn full_table_is_alone(theory: Theory, facts: [Fact], table: Operation) {
  require table.size == theory.size
  require every a in 0..table.size {
    every b in 0..table.size { facts.has(Fact(a, b, table.times(a, b))) }
  }

  claim every op: Operation {
    if has_completion_like(theory, facts, op) { are_same(op, table) }
  }
}
