// Finds the open question that has the fewest options, which is the best one to split on.
import ../algebra/operation { Cell, Element, max_size }
import ../logic/choice { Choice }
import ./board { Board }

pub data Narrowest { choice: Choice, options: Size }

// Returns none if the board is finished and has all its inverses.
pub fn narrowest(board: Board) -> Narrowest? {
  var best: Narrowest? = none
  size = board.theory.size
  busiest = by_mentions(board)
  for at, a in busiest {
    for b in busiest[..at + 1] {
      consider_cell(edit best, board, a, b)
      if a != b { consider_cell(edit best, board, b, a) }
    }
  }

  for a in 0..size {
    for b in 0..size {
      if board.has_latin_rows and board.column_of(a, b) is none {
        consider(edit best, board, :place_in_row(a, b))
      }

      if board.has_latin_columns and board.row_of(a, b) is none {
        consider(edit best, board, :place_in_column(a, b))
      }
    }

    if lacks_inverse(board, a) {
      consider(edit best, board, :inverse(a, board.theory.identity))
    }
  }

  best
}

// A tie goes to a cell between the elements that most is known about, where a clash comes soonest.
fn by_mentions(board: Board) -> List<Element> {
  var mentions = [0; max_size]
  for fact in board.facts {
    mentions[fact.row] += 1
    mentions[fact.column] += 1
    mentions[fact.product] += 1
  }

  operation.elements(board.theory.size).sorted_by(a => -mentions[a])
}

fn consider_cell(edit best: Narrowest?, board: Board, row: Element, column: Element) {
  if board.times(row, column) is none { consider(edit best, board, :product(Cell { row, column })) }
}

fn consider(edit best: Narrowest?, board: Board, choice: Choice) {
  to_beat = best?.options else (board.theory.size + 1)
  var options: Size = 0
  for option in 0..board.theory.size {
    if is_open(board, choice, option) { options += 1 }
    if options >= to_beat { return }
  }

  best = Narrowest { choice, options }
}

// Whether an option's facts clash with nothing. This is the search's hottest code, so it doesn't
// build them.
fn is_open(board: Board, choice: Choice, option: Element) -> Bool {
  match choice {
    :product(cell) => board.admits(cell.row, cell.column, option)
    :place_in_row(row, product) => board.admits(row, option, product)
    :place_in_column(column, product) => board.admits(option, column, product)
    :inverse(a, e) => board.admits(a, option, e) and board.admits(option, a, e)
  }
}

fn lacks_inverse(board: Board, a: Element) -> Bool {
  if not board.theory.requires(:inverses) { return false }
  e = board.theory.identity
  for b in 0..board.theory.size {
    if board.times(a, b) == e and board.times(b, a) == e { return false }
  }

  true
}
