// Fills in the products that a single use of a law gives. Each function here fails with a
// Refutation if a law gives a product that clashes with the board.
import ../algebra/operation { Element, Fact }
import ../logic/argument { Step }
import ../logic/inference { Spread, Triple }
import ./board { Board }

// The products that the laws give even on an empty table.
pub fn add_axioms(edit board: Board) {
  e = board.theory.identity
  for a in 0..board.theory.size {
    if board.theory.requires(:identity) {
      board.conclude(Step.by_law(:left_identity(e, a)))
      board.conclude(Step.by_law(:right_identity(e, a)))
    }

    if board.theory.requires(:idempotent) { board.conclude(Step.by_law(:idempotent(a))) }
  }
}

// Follows up each new product, including those that it adds itself.
pub fn draw(edit board: Board) {
  is_commutative = board.theory.requires(:commutative)
  is_associative = board.theory.requires(:associative)
  is_distributive = board.theory.requires(:distributive)

  while board.next_to_follow() is some(fact) {
    if is_commutative and board.times(fact.column, fact.row) != fact.product {
      board.conclude(Step.by_law(:mirror(fact)))
    }

    if is_associative { regroup_around(edit board, fact) }
    if is_distributive { spread_around(edit board, fact) }
  }
}

// Tries every triple in which the new fact x·y = z is one of the four products.
fn regroup_around(edit board: Board, fact: Fact) {
  (x, y, z) = (fact.row, fact.column, fact.product)
  size = board.theory.size
  for a in 0..size {
    regroup(edit board, x, y, a)
    regroup(edit board, a, x, y)
    for b in 0..size {
      ab = board.times(a, b) else continue
      if ab == x { regroup(edit board, a, b, y) }
      if ab == y { regroup(edit board, x, a, b) }
      if ab == z and board.column_of(x, a) is some(middle) { regroup(edit board, x, middle, b) }
      if ab == z and board.row_of(y, b) is some(middle) { regroup(edit board, a, middle, y) }
    }
  }
}

fn regroup(edit board: Board, a: Element, b: Element, c: Element) {
  if board.times(a, b) is some(ab) and board.times(ab, c) is some(abc) {
    if board.times(b, c) is some(bc) {
      if board.times(a, bc) == abc { return }
      board.conclude(Step.by_law(:right_side(Triple { a, b, c, ab, bc, abc })))
    } else if board.column_of(a, abc) is some(bc) {
      board.conclude(Step.by_law(:second_pair(Triple { a, b, c, ab, bc, abc })))
    }
  } else if board.times(b, c) is some(bc) and board.times(a, bc) is some(abc) {
    if board.times(a, b) is some(ab) {
      board.conclude(Step.by_law(:left_side(Triple { a, b, c, ab, bc, abc })))
    } else if board.row_of(c, abc) is some(ab) {
      board.conclude(Step.by_law(:first_pair(Triple { a, b, c, ab, bc, abc })))
    }
  }
}

// Tries every triple in which the new fact about x·y is one of the five products.
fn spread_around(edit board: Board, fact: Fact) {
  (x, y) = (fact.row, fact.column)
  size = board.theory.size
  for a in 0..size {
    spread(edit board, x, y, a)
    spread(edit board, x, a, y)
    spread(edit board, a, x, y)
    for b in 0..size {
      if board.times(a, b) != x { continue }
      spread(edit board, a, b, y)
      for middle in 0..size {
        if board.times(middle, b) == y { spread(edit board, a, middle, b) }
      }
    }
  }
}

fn spread(edit board: Board, a: Element, b: Element, c: Element) {
  ab = board.times(a, b) else return
  ac = board.times(a, c) else return
  bc = board.times(b, c) else return
  if board.times(ab, c) is some(abc) {
    if board.times(ac, bc) == abc { return }
    board.conclude(Step.by_law(:right_of_spread(Spread { a, b, c, ab, ac, bc, abc })))
  } else if board.times(ac, bc) is some(abc) {
    board.conclude(Step.by_law(:left_of_spread(Spread { a, b, c, ab, ac, bc, abc })))
  }
}
