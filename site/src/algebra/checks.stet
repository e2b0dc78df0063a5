// Checks a finished table against a law by trying every case, and names the elements that break it.
import ./laws { Law }
import ./operation { Element, Operation }

pub type Counterexample =
  | not_associative(Element, Element, Element)
  // For each element in turn, one that it doesn't leave alone.
  | no_identity(changed: List<Element>)
  | no_inverse(element: Element, identity: Element)
  | not_commutative(Element, Element)
  | not_once_in_row(row: Element, product: Element)
  | not_once_in_column(column: Element, product: Element)
  | not_idempotent(Element)
  | not_distributive(Element, Element, Element)

// Whether the elements that a counterexample names really do break this law.
pub spec fn breaks(op: Operation, law: Law, found: Counterexample) -> Bool {
  n = op.size
  match found {
    :not_associative(a, b, c) => law == :associative
      and a < n
      and b < n
      and c < n
      and op.times(op.times(a, b), c) != op.times(a, op.times(b, c))
    :no_identity(changed) => (law == :identity or law == :inverses)
      and changed.size == n
      and every e, a in changed { a < n and (op.times(e, a) != a or op.times(a, e) != a) }
    :no_inverse(a, e) =>
      law == :inverses and a < n and laws.is_identity(op, e) and not laws.has_inverse(op, a, e)
    :not_commutative(a, b) =>
      law == :commutative and a < n and b < n and op.times(a, b) != op.times(b, a)
    :not_once_in_row(a, b) =>
      law == :latin_rows and a < n and b < n and not laws.is_once_in_row(op, a, b)
    :not_once_in_column(a, b) =>
      law == :latin_columns and a < n and b < n and not laws.is_once_in_column(op, a, b)
    :not_idempotent(a) => law == :idempotent and a < n and op.times(a, a) != a
    :not_distributive(a, b, c) => law == :distributive
      and a < n
      and b < n
      and c < n
      and op.times(op.times(a, b), c) != op.times(op.times(a, c), op.times(b, c))
  }
}

// There's a counterexample exactly when the law fails, and it's a real one.
pub spec fn is_right_verdict(op: Operation, law: Law, verdict: Counterexample?) -> Bool {
  found = verdict else return laws.obeys(op, law)
  not laws.obeys(op, law) and breaks(op, law, found)
}

pub fn counterexample(op: Operation, law: Law) -> Counterexample? {
  claim is_right_verdict(op, law, result)

  match law {
    :associative => against_associativity(op)
    :identity => against_identity(op)
    :inverses => against_inverses(op)
    :commutative => against_commutativity(op)
    :latin_rows => against_latin_rows(op)
    :latin_columns => against_latin_columns(op)
    :idempotent => against_idempotence(op)
    :distributive => against_distributivity(op)
  }
}

pub fn holds(op: Operation, law: Law) -> Bool { counterexample(op, law) is none }

pub fn identity_of(op: Operation) -> Element? {
  claim every e in 0..op.size { (result == e) == laws.is_identity(op, e) }
  claim if result is some(e) { e < op.size }

  for e in 0..op.size {
    if first_changed(op, e) is none { return e }
  }

  none
}

// Without associativity, an element can have several inverses.
pub fn inverses_of(op: Operation, a: Element, identity: Element) -> List<Element> {
  claim every b: Element {
    result.has(b) == (b < op.size and op.times(a, b) == identity and op.times(b, a) == identity)
  }

  operation.elements(op.size).filter(b => op.times(a, b) == identity and op.times(b, a) == identity)
}

fn changes(op: Operation, e: Element, a: Element) -> Bool {
  a < op.size and (op.times(e, a) != a or op.times(a, e) != a)
}

fn first_changed(op: Operation, e: Element) -> Element? {
  claim (result is none) == every a in 0..op.size { not changes(op, e, a) }
  claim if result is some(a) { changes(op, e, a) }

  for a in 0..op.size {
    if changes(op, e, a) { return a }
  }

  none
}

fn against_associativity(op: Operation) -> Counterexample? {
  claim is_right_verdict(op, :associative, result)

  for a in 0..op.size {
    for b in 0..op.size {
      for c in 0..op.size {
        if op.times(op.times(a, b), c) != op.times(a, op.times(b, c)) {
          return :not_associative(a, b, c)
        }
      }
    }
  }

  none
}

fn against_identity(op: Operation) -> Counterexample? {
  claim is_right_verdict(op, :identity, result)

  var changed = List<Element>()
  for e in 0..op.size { changed.push(try first_changed(op, e)) }
  :no_identity(changed)
}

fn against_inverses(op: Operation) -> Counterexample? {
  claim is_right_verdict(op, :inverses, result)

  identity = identity_of(op) else return against_identity(op)
  for a in 0..op.size {
    if inverses_of(op, a, identity).is_empty() { return :no_inverse(a, identity) }
  }

  none
}

fn against_commutativity(op: Operation) -> Counterexample? {
  claim is_right_verdict(op, :commutative, result)

  for a in 0..op.size {
    for b in 0..op.size {
      if op.times(a, b) != op.times(b, a) { return :not_commutative(a, b) }
    }
  }

  none
}

fn against_latin_rows(op: Operation) -> Counterexample? {
  claim is_right_verdict(op, :latin_rows, result)

  for row in 0..op.size {
    for product in 0..op.size {
      if not is_once(op.row(row), product) { return :not_once_in_row(row, product) }
    }
  }

  none
}

fn against_latin_columns(op: Operation) -> Counterexample? {
  claim is_right_verdict(op, :latin_columns, result)

  for column in 0..op.size {
    for product in 0..op.size {
      if not is_once(op.column(column), product) { return :not_once_in_column(column, product) }
    }
  }

  none
}

fn is_once(line: [Element], product: Element) -> Bool {
  first = line.find(product) else return false
  not line[first + 1..].has(product)
}

fn against_idempotence(op: Operation) -> Counterexample? {
  claim is_right_verdict(op, :idempotent, result)

  for a in 0..op.size {
    if op.times(a, a) != a { return :not_idempotent(a) }
  }

  none
}

fn against_distributivity(op: Operation) -> Counterexample? {
  claim is_right_verdict(op, :distributive, result)

  for a in 0..op.size {
    for b in 0..op.size {
      for c in 0..op.size {
        if op.times(op.times(a, b), c) != op.times(op.times(a, c), op.times(b, c)) {
          return :not_distributive(a, b, c)
        }
      }
    }
  }

  none
}
