// No law cares what the elements are called, apart from the identity. So exchanging two elements
// throughout a model gives another model, which lets one case of an argument stand for several.
import ../algebra/laws
import ../algebra/operation { Element, Fact, Operation }
import ./theory { Theory, has_all, is_impossible, is_model }

pub data Swap { one: Element, other: Element }

pub fn Swap.element(self, a: Element) -> Element {
  if a == @one { @other } else if a == @other { @one } else { a }
}

pub fn Swap.fact(self, fact: Fact) -> Fact {
  Fact(@element(fact.row), @element(fact.column), @element(fact.product))
}

pub fn Swap.is_allowed(self, theory: Theory) -> Bool {
  moves_identity = theory.requires(:identity) and @element(theory.identity) != theory.identity
  @one < theory.size and @other < theory.size and not moves_identity
}

spec fn Swap.turns(self, op: Operation, into: Operation) -> Bool {
  @one < op.size and @other < op.size and into.size == op.size and every a in 0..op.size {
    every b in 0..op.size {
      into.times(a, b) == @element(op.times(@element(a), @element(b)))
    }
  }
}

pub fn Swap.operation(self, op: Operation) -> Operation {
  require @one < op.size and @other < op.size
  claim @turns(op, result)
  claim never panics

  var products = op.products
  for a in 0..op.size {
    for b in 0..op.size {
      products[a][b] = @element(op.times(@element(a), @element(b)))
    }
  }

  Operation { size: op.size, products }
}

// If some products can't all hold, then nor can those that a swap turns them into.
pub proof fn swap_stays_impossible(theory: Theory, swap: Swap, facts: [Fact], op: Operation) {
  require is_impossible(theory, facts) and swap.is_allowed(theory) and is_model(op, theory)
  claim not every fact in facts { op.has(swap.fact(fact)) }

  swapped = swap.operation(op)
  prove every law in theory.ticked { laws.obeys(swapped, law) } by {
    keeps_law(swap, op, swapped, law)
  }

  // The swapped table is a model too, so it lacks one of the impossible facts.
  prove is_model(swapped, theory) and not has_all(swapped, facts)
}

proof fn keeps_law(swap: Swap, op: Operation, swapped: Operation, law: laws.Law) {
  require swap.turns(op, swapped) and laws.obeys(op, law)
  claim laws.obeys(swapped, law)

  match law {
    :identity | :inverses => {
      prove every e in 0..op.size {
        if laws.is_identity(op, e) { laws.is_identity(swapped, swap.element(e)) }
      }

      prove every e in 0..op.size {
        if laws.has_inverses(op, e) { laws.has_inverses(swapped, swap.element(e)) }
      } by {
        keeps_inverses(swap, op, swapped, e)
      }
    }
    :latin_rows => keeps_latin_rows(swap, op, swapped)
    :latin_columns => keeps_latin_columns(swap, op, swapped)
    else => {}
  }
}

proof fn keeps_inverses(swap: Swap, op: Operation, swapped: Operation, e: Element) {
  require swap.turns(op, swapped) and laws.has_inverses(op, e)
  claim laws.has_inverses(swapped, swap.element(e))

  prove every a in 0..op.size { laws.has_inverse(swapped, a, swap.element(e)) } by {
    prove laws.has_inverse(op, swap.element(a), e)
    prove every b in 0..op.size {
      swapped.times(a, swap.element(b)) == swap.element(op.times(swap.element(a), b))
    }
  }
}

proof fn keeps_latin_rows(swap: Swap, op: Operation, swapped: Operation) {
  require swap.turns(op, swapped) and laws.has_latin_rows(op)
  claim laws.has_latin_rows(swapped)

  prove every a in 0..op.size {
    every product in 0..op.size { laws.is_once_in_row(swapped, a, product) }
  } by {
    prove laws.is_once_in_row(op, swap.element(a), swap.element(product))
    prove every b in 0..op.size {
      swapped.times(a, swap.element(b)) == swap.element(op.times(swap.element(a), b))
    }
  }
}

proof fn keeps_latin_columns(swap: Swap, op: Operation, swapped: Operation) {
  require swap.turns(op, swapped) and laws.has_latin_columns(op)
  claim laws.has_latin_columns(swapped)

  prove every a in 0..op.size {
    every product in 0..op.size { laws.is_once_in_column(swapped, a, product) }
  } by {
    prove laws.is_once_in_column(op, swap.element(a), swap.element(product))
    prove every b in 0..op.size {
      swapped.times(swap.element(b), a) == swap.element(op.times(b, swap.element(a)))
    }
  }
}
