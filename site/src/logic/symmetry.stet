// No law cares what the elements are called, apart from the identity. So exchanging two elements
// throughout a model gives another model, which lets one case of an argument stand for several.
import ../algebra/operation { Element, Fact, Operation, TableSize, max_size }
import ../algebra/renaming { Renaming, are_same, keeps_laws }
import ./theory { Theory, has_all, is_impossible, is_model }

pub data Swap { one: Element, other: Element }

pub fn Swap.element(self, a: Element) -> Element {
  if a == @one { @other } else if a == @other { @one } else { a }
}

pub fn Swap.fact(self, fact: Fact) -> Fact {
  Fact(@element(fact.row), @element(fact.column), @element(fact.product))
}

pub fn Swap.is_allowed(self, theory: Theory) -> Bool {
  moves_identity = theory.requires(:identity) and @element(theory.identity) != theory.identity
  @one < theory.size and @other < theory.size and not moves_identity
}

spec fn Swap.turns(self, op: Operation, into: Operation) -> Bool {
  @one < op.size and @other < op.size and into.size == op.size and every a in 0..op.size {
    every b in 0..op.size {
      into.times(a, b) == @element(op.times(@element(a), @element(b)))
    }
  }
}

pub fn Swap.operation(self, op: Operation) -> Operation {
  require @one < op.size and @other < op.size
  claim @turns(op, result)
  claim never panics

  var products = op.products
  for a in 0..op.size {
    for b in 0..op.size {
      products[a][b] = @element(op.times(@element(a), @element(b)))
    }
  }

  Operation { size: op.size, products }
}

pub fn Swap.renaming(self, size: TableSize) -> Renaming {
  require @one < size and @other < size
  claim result.size == size and every a in 0..size { result.to[a] == @element(a) }
  claim never panics

  var to = [Element(0); max_size]
  for a in 0..size { to[a] = @element(a) }
  Renaming { size, to, from: to }
}

pub proof fn swap_keeps_model(theory: Theory, swap: Swap, op: Operation) {
  require swap.is_allowed(theory) and is_model(op, theory)
  claim is_model(swap.operation(op), theory) and are_same(op, swap.operation(op))
  claim every fact: Fact { swap.operation(op).has(fact) == op.has(swap.fact(fact)) }

  keeps_laws(swap.renaming(op.size), op, swap.operation(op))
}

// If some products can't all hold, then nor can those that a swap turns them into.
pub proof fn swap_stays_impossible(theory: Theory, swap: Swap, facts: [Fact], op: Operation) {
  require is_impossible(theory, facts) and swap.is_allowed(theory) and is_model(op, theory)
  claim not every fact in facts { op.has(swap.fact(fact)) }

  // The swapped table is a model too, so it lacks one of the impossible facts.
  swap_keeps_model(theory, swap, op)
}
