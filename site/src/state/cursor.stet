// The selected cell, and what the keys do there.
import extra/data_table/cells
import ../algebra/operation { Cell, Element, Fact }
import ../pasting
import ../prospects { Prospect, prospects_at }
import ./editor
import ./unfinished_name

pub const grid_id = "grid"

// This is spent on each element whenever the cursor moves, so it has to be small.
const effort_per_prospect = 200

// On a first visit, this is a cell of the example that associativity has filled.
var chosen = Cell { row: 4, column: 3 }

// Why the last key or paste did nothing.
pub var complaint = ""

// The table may have shrunk since the cell was chosen.
pub live cell = Cell {
  row: min(@chosen.row, editor.theory.size - 1),
  column: min(@chosen.column, editor.theory.size - 1),
}

// The products that the selected cell's explanation points to.
pub live cited: List<Fact> = if editor.status == :contradictory {
  []
} else if editor.current.typed_at(@cell) is some(fact) {
  editor.found.built_on(fact)
} else {
  editor.found.step_at(@cell)?.premises else []
}

// What each element would lead to. There are none unless the selected cell is empty.
pub live prospects: List<Prospect> = if editor.found.empty_cells().has(@cell) {
  prospects_at(editor.found, @cell, effort_per_prospect)
} else {
  []
}

task drop_stale_complaint {
  restart on editor.current

  @complaint = ""
}

pub fn complain(take text: Text) { @complaint = text }

pub fn go_to(target: Cell) {
  @complaint = ""
  unfinished_name.end(:selection_moved)
  @chosen = target
}

// Selects a cell from outside the table, and gives the table the keys.
pub fn show(target: Cell) {
  go_to(target)
  Window.focus(grid_id)
}

pub fn enter(product: Element) {
  fact = Fact(@cell.row, @cell.column, product)
  @complaint = ""
  editor.change(sheet => sheet.enter(fact))
}

pub fn clear() {
  target = @cell
  @complaint = ""
  if editor.current.typed_at(target) is not none {
    editor.change(sheet => sheet.clear(target))
  } else if editor.found.step_at(target) is not none {
    @complaint =
      "{editor.notation.cell(target)} is forced. To free it, clear a typed cell or untick a law."
  }
}

pub fn paste(text: Str) {
  @complaint = ""
  unfinished_name.end(:paste)
  facts = pasting.read_block(text, editor.names, @cell) catch refusal {
    @complaint = refusal.message()
    return
  }

  editor.change(sheet => sheet.enter_all(facts))
}

// Returns whether the key meant anything.
pub fn press(key: KeyEvent) -> Bool {
  is_command = is_shortcut(key)
  if not key.alt and cells.move_for(key.key, is_command, false) is some(move) {
    step(move)
    return true
  }

  if is_command { return false }
  match key.key {
    "Enter" => go_to_next(only_empty: true)
    " " => go_to_next()
    "Escape" => {
      @complaint = ""
      unfinished_name.end(:escape)
    }
    "Backspace" | "Delete" if unfinished_name.exists => unfinished_name.end(:erase_key)
    "Backspace" | "Delete" => clear()
    typed if typed.char_count() == 1 => {
      @complaint = ""
      unfinished_name.add(typed)
    }
    else => return false
  }

  true
}

fn is_shortcut(key: KeyEvent) -> Bool {
  if key.meta { return true }

  // Windows reports AltGr, which types characters such as ², as Control and Alt together.
  if key.ctrl { return not key.alt }

  // On a Mac, Alt types symbols such as π. With any other key, it's the browser's.
  is_symbol =
    key.key.char_count() == 1 and key.key[0] is not 'a'..='z' | 'A'..='Z' | '0'..='9' | ' '
  key.alt and not is_symbol
}

fn step(move: cells.Move) {
  last = editor.theory.size - 1
  from = cells.Cell { line: @cell.row, column: @cell.column }
  to = from.after(move, cells.Cell { line: last, column: last }, last)
  go_to(Cell { row: to.line, column: to.column })
}

// Moves on in reading order, and wraps around at the end.
fn go_to_next(only_empty: Bool = false) {
  @complaint = ""
  is_refused = not unfinished_name.end(:selection_moved)
  if is_refused { return }
  stops = if only_empty { editor.found.empty_cells() } else { operation.cells(editor.theory.size) }
  later = stops.first_where(it => (it.row, it.column) > (@cell.row, @cell.column))
  @chosen = later else stops.first() else @cell
}
