// Finds the open question that has the fewest options, which is the best one to split on.
import ../algebra/operation { Cell, Element, max_size }
import ../logic/choice { Choice }
import ./board { Board }

pub data Narrowest { choice: Choice, options: Size }

// Returns none if the board is finished and has all its inverses.
pub fn narrowest(board: Board) -> Narrowest? {
  var best: Narrowest? = none
  size = board.theory.size
  busiest = by_mentions(board)
  for at, a in busiest {
    for b in busiest[..at + 1] {
      consider_cell(edit best, board, a, b)
      if a != b { consider_cell(edit best, board, b, a) }
    }
  }

  for a in 0..size {
    for b in 0..size {
      if board.has_latin_rows and board.column_of(a, b) is none {
        consider(edit best, board, :place_in_row(a, b))
      }

      if board.has_latin_columns and board.row_of(a, b) is none {
        consider(edit best, board, :place_in_column(a, b))
      }
    }

    if lacks_inverse(board, a) {
      consider(edit best, board, :inverse(a, board.theory.identity))
    }
  }

  best
}

// Elements that nothing has been said about are alike, so one of them can stand for the rest. This
// picks the cell that keeps the most of them so. It returns none if there are no two to keep.
pub fn keeping_symmetry(board: Board) -> Choice? {
  fresh = unmentioned(board)
  if fresh.size < 2 { return none }

  var best: Narrowest? = none
  for allowed in 0..=2 {
    for cell in operation.cells(board.theory.size) {
      if board.times(cell.row, cell.column) is none
          and fresh.count(a => a == cell.row or a == cell.column) == allowed {
        consider(edit best, board, :product(cell))
      }
    }

    if best is some(it) { return it.choice }
  }

  none
}

// What the laws give on an empty table doesn't count, since it's the same for every element.
fn unmentioned(board: Board) -> List<Element> {
  identity = if board.theory.requires(:identity) { some(board.theory.identity) } else { none }
  is_idempotent = board.theory.requires(:idempotent)
  var is_mentioned = [false; max_size]
  for fact in board.facts {
    if identity == fact.row or identity == fact.column { continue }
    if is_idempotent and fact.row == fact.column { continue }
    for a in [fact.row, fact.column, fact.product] { is_mentioned[a] = true }
  }

  operation.elements(board.theory.size).filter(a => not is_mentioned[a] and identity != a)
}

// A tie goes to a cell between the elements that most is known about, where a clash comes soonest.
fn by_mentions(board: Board) -> List<Element> {
  var mentions = [0; max_size]
  for fact in board.facts {
    mentions[fact.row] += 1
    mentions[fact.column] += 1
    mentions[fact.product] += 1
  }

  operation.elements(board.theory.size).sorted_by(a => -mentions[a])
}

fn consider_cell(edit best: Narrowest?, board: Board, row: Element, column: Element) {
  if board.times(row, column) is none { consider(edit best, board, :product(Cell { row, column })) }
}

fn consider(edit best: Narrowest?, board: Board, choice: Choice) {
  to_beat = best?.options else (board.theory.size + 1)
  var options: Size = 0
  for option in 0..board.theory.size {
    if is_open(board, choice, option) { options += 1 }
    if options >= to_beat { return }
  }

  best = Narrowest { choice, options }
}

// Whether an option's facts clash with nothing. This is the search's hottest code, so it doesn't
// build them.
fn is_open(board: Board, choice: Choice, option: Element) -> Bool {
  match choice {
    :product(cell) => board.admits(cell.row, cell.column, option)
    :place_in_row(row, product) => board.admits(row, option, product)
    :place_in_column(column, product) => board.admits(option, column, product)
    :inverse(a, e) => board.admits(a, option, e) and board.admits(option, a, e)
  }
}

fn lacks_inverse(board: Board, a: Element) -> Bool {
  if not board.theory.requires(:inverses) { return false }
  e = board.theory.identity
  for b in 0..board.theory.size {
    if board.times(a, b) == e and board.times(b, a) == e { return false }
  }

  true
}
