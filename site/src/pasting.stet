// Reads a block of products that was copied from a spreadsheet, from text or from a nested list.
import json
import extra/data_table/clipboard_text
import ./algebra/operation { Cell, Fact, TableSize }
import ./names { Names, words_in }

pub type Refusal =
  | nothing
  | uneven
  | too_large(rows: Int, columns: Int)
  | unknown_name(Text)
  | outside_list

pub fn Refusal.message(self) -> Text {
  match self {
    :nothing => "There were no products to paste."
    :uneven =>
      "Nothing was pasted: the rows aren't all the same length. Put a dot in each cell to skip."
    :too_large(rows, columns) =>
      "Nothing was pasted: a block of {rows} by {columns} doesn't fit here."
    :unknown_name(name) => "Nothing was pasted: no element is called “{name.first_bytes(20)}”."
    :outside_list => "Nothing was pasted: some of it isn't inside a row's brackets."
  }
}

// The block goes in from the selected cell, unless it's the size of the whole table. A dot or an
// empty cell is skipped, but a space never makes one.
pub fn read_block(text: Str, names: Names, selected: Cell) -> List<Fact> fails Refusal {
  size = names.all.size
  rows = rows_in(text, size)
  width = rows.map(row => row.size).max() else 0
  corner = if rows.size == size and width == size { Cell { row: 0, column: 0 } } else { selected }
  if corner.row + rows.size > size or corner.column + width > size {
    fail Refusal.too_large(rows.size, width)
  }

  var facts = List<Fact>()
  for down, row in rows {
    for across, name in row {
      if name.trim() is "" | "." { continue }
      product = names.find(name.trim()) else fail Refusal.unknown_name(name)
      facts.push(Fact(corner.row + down, corner.column + across, product))
    }
  }

  if facts.is_empty() { fail Refusal.nothing }
  facts
}

fn rows_in(text: Str, size: TableSize) -> List<List<Text>> fails Refusal {
  // Only tabs can show where the cells of a short row belong. Among brackets, they're just spacing.
  claim if succeeds and (text.has('[') or not text.has('\t')) {
    every row in result { row.size == result[0].size }
  }

  is_list = text.has('[')
  if text.has('\t') and not is_list { return clipboard_text.read(text) }
  rows = if is_list { rows_in_list(text, size) } else { rows_in_lines(text, size) }
  if rows.any(row => row.size != rows[0].size) { fail Refusal.uneven }
  rows
}

fn rows_in_lines(text: Str, size: TableSize) -> List<List<Text>> fails Refusal {
  var lines = text.lines()
  while lines.last() is some(last) and last.is_blank() { _ = lines.pop() }

  // One column of a spreadsheet has no tabs, and each of its blank cells is a blank line.
  split = lines.map(line => (Text(line.trim()), cells_in(line)))
  is_column = split.all(((_, cells)) => cells.size == 1)
  var rows =
    split.filter(((line, _)) => is_column or not line.is_blank()).map(((_, cells)) => cells)

  // A comma after a full row only ends it, so it can't also make up the length of a short one.
  ended = split.filter(((line, _)) => line.ends_with(",")).map(((_, cells)) => cells.size)
  if ended.has(size + 1) and ended.has(size) { fail Refusal.uneven }
  for edit row in rows {
    if row.size == size + 1 and row[size].is_empty() { row.truncate(size) }
  }

  // A blank line may stand for a row, unless all of the table's rows are there without it.
  is_whole = rows.size == size and rows.all(row => row.size == size)
  if rows.size < lines.size and not is_whole { fail Refusal.uneven }

  rows
}

fn rows_in_list(text: Str, size: TableSize) -> List<List<Text>> fails Refusal {
  var rows = List<List<Text>>()
  for piece in text.split(']') {
    (outside, inside) = piece.cut_last('[')
    if not words_in(outside.replace("[", "")).is_empty() { fail Refusal.outside_list }
    row = (inside else continue).trim()

    // A row that has commas can run over several lines. Without them, it's a matrix.
    if row.is_empty() {
      rows.push([])
    } else if row.has(',') {
      rows.push(cells_in(row.trim_suffix(",")))
    } else {
      rows += rows_in_lines(row, size)
    }
  }

  rows
}

// Splits at commas and spaces. Where a comma has nothing beside it, that's a blank cell.
fn cells_in(row: Str) -> List<Text> {
  var cells = List<Text>()
  for field in row.split(',') {
    if field.is_blank() {
      cells.push("")
    } else if json.try_decode<Text>(field) is some(quoted) {
      cells.push(quoted)
    } else {
      for word in field.words() { cells.push(word.replace("\"", "")) }
    }
  }

  cells
}
