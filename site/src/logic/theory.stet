// What a table is asked to be, and what it means for a product to follow from that.
import json { Json }
import ../algebra/checks
import ../algebra/laws { Law }
import ../algebra/operation { Element, Fact, Operation, TableSize }

// `identity` only matters while the identity law is required.
pub data Theory { size: TableSize, ticked: List<Law>, identity: Element = 0 } where identity < size
pub Theory is Json

// Some laws come with others: inverses need an identity, and a group's table is a Latin square.
pub fn Theory.requires(self, law: Law) -> Bool {
  is_implied = match law {
    :identity => @ticked.has(:inverses)
    :latin_rows | :latin_columns => @ticked.has(:associative) and @ticked.has(:inverses)
    else => false
  }

  is_implied or @ticked.has(law)
}

// A model is a finished table that obeys the ticked laws. This is kept apart from `requires`, which
// it checks.
pub spec fn is_model(op: Operation, theory: Theory) -> Bool {
  names_identity = theory.ticked.has(:identity) or theory.ticked.has(:inverses)
  op.size == theory.size
    and (every law in theory.ticked { laws.obeys(op, law) })
    and (not names_identity or laws.is_identity(op, theory.identity))
}

pub spec fn has_all(op: Operation, facts: [Fact]) -> Bool {
  every fact in facts { op.has(fact) }
}

// However the table is finished, if it has the given products and obeys the laws, it has this one.
pub spec fn follows(theory: Theory, given: [Fact], fact: Fact) -> Bool {
  every op: Operation {
    if is_model(op, theory) and has_all(op, given) { op.has(fact) }
  }
}

// No finished table has the given products and obeys the laws.
pub spec fn is_impossible(theory: Theory, given: [Fact]) -> Bool {
  every op: Operation { not (is_model(op, theory) and has_all(op, given)) }
}

pub spec fn is_only_completion(op: Operation, theory: Theory, given: [Fact]) -> Bool {
  is_model(op, theory) and has_all(op, given) and every fact: Fact {
    if op.has(fact) { follows(theory, given, fact) }
  }
}

// If there's only one completion, then any completion is that one.
pub proof fn is_the_only_one(op: Operation, only: Operation, theory: Theory, given: [Fact]) {
  require is_only_completion(only, theory, given) and is_model(op, theory) and has_all(op, given)
  claim is_only_completion(op, theory, given)

  prove every fact: Fact {
    if op.has(fact) { only.has(fact) }
  } by {
    other = Fact(fact.row, fact.column, only.times(fact.row, fact.column))
    prove only.has(other)
    prove follows(theory, given, other)
    prove op.has(other)
  }
}

pub fn is_completion(op: Operation, theory: Theory, given: [Fact]) -> Bool {
  claim result == (is_model(op, theory) and has_all(op, given))

  op.size == theory.size
    and theory.ticked.all(law => checks.holds(op, law))
    and (not theory.requires(:identity) or checks.identity_of(op) == theory.identity)
    and given.all(fact => op.has(fact))
}

pub proof fn obeys_required(op: Operation, theory: Theory, law: Law) {
  require is_model(op, theory)
  claim if theory.requires(law) { laws.obeys(op, law) }

  if theory.ticked.has(:associative) and theory.ticked.has(:inverses) {
    group_is_latin(op, theory.identity)
  }
}

proof fn group_is_latin(op: Operation, e: Element) {
  require laws.is_associative(op) and laws.is_identity(op, e) and laws.has_inverses(op, e)
  claim laws.has_latin_rows(op) and laws.has_latin_columns(op)

  prove every a in 0..op.size {
    every b in 0..op.size {
      laws.is_once_in_row(op, a, b) and laws.is_once_in_column(op, a, b)
    }
  } by {
    prove every inverse in 0..op.size {
      if op.times(a, inverse) == e and op.times(inverse, a) == e {
        laws.is_once_in_row(op, a, b) and laws.is_once_in_column(op, a, b)
      }
    } by {
      divides_once(op, e, a, inverse, b)
    }
  }
}

// The only solution of a·x = b is inverse·b, and the only solution of x·a = b is b·inverse.
proof fn divides_once(op: Operation, e: Element, a: Element, inverse: Element, b: Element) {
  require laws.is_associative(op) and laws.is_identity(op, e)
  require a < op.size and inverse < op.size and b < op.size
  require op.times(a, inverse) == e and op.times(inverse, a) == e
  claim laws.is_once_in_row(op, a, b) and laws.is_once_in_column(op, a, b)

  prove op.times(a, op.times(inverse, b)) == b and op.times(op.times(b, inverse), a) == b
}
