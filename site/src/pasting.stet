// Reads a block of products that was copied from a spreadsheet, from text or from a nested list.
import json
import extra/data_table/clipboard_text
import ./algebra/operation { Cell, Fact, TableSize }
import ./names { Names, words_in }

type Row = List<Text>

pub type Refusal =
  | nothing
  | uneven
  | too_large(rows: Int, columns: Int)
  | unknown_name(Text)
  | outside_list

pub fn Refusal.message(self) -> Text {
  match self {
    :nothing => "There were no products to paste."
    :uneven =>
      "Nothing was pasted: the rows aren't all the same length. Put a dot in each cell to skip."
    :too_large(rows, columns) =>
      "Nothing was pasted: a block of {rows} by {columns} doesn't fit here."
    :unknown_name(name) => "Nothing was pasted: no element is called “{name.first_bytes(20)}”."
    :outside_list => "Nothing was pasted: some of it isn't inside a row's brackets."
  }
}

// The block goes in from the selected cell, unless it's the size of the whole table. A dot or an
// empty cell is skipped, but a space never makes one.
pub fn read_block(text: Str, names: Names, selected: Cell) -> List<Fact> fails Refusal {
  size = names.all.size
  rows = rows_in(text, size)
  width = width_of(rows)
  corner = if is_size_of_table(rows, size) { Cell { row: 0, column: 0 } } else { selected }
  if corner.row + rows.size > size or corner.column + width > size {
    fail Refusal.too_large(rows.size, width)
  }

  var facts = List<Fact>()
  for down, row in rows {
    for across, name in row {
      if name.trim() is "" | "." { continue }
      product = names.find(name.trim()) else fail Refusal.unknown_name(name)
      facts.push(Fact(corner.row + down, corner.column + across, product))
    }
  }

  if facts.is_empty() { fail Refusal.nothing }
  facts
}

fn width_of(rows: [Row]) -> Int { rows.map(row => row.size).max() else 0 }

fn is_size_of_table(rows: [Row], size: TableSize) -> Bool {
  rows.size == size and width_of(rows) == size
}

fn are_even(rows: [Row]) -> Bool { rows.all(row => row.size == rows[0].size) }

fn rows_in(text: Str, size: TableSize) -> List<Row> fails Refusal {
  // Only tabs can show where the cells of a short row belong. Among brackets, they're just spacing.
  claim if succeeds and (text.has('[') or not text.has('\t')) {
    every row in result { row.size == result[0].size }
  }

  is_list = text.has('[')
  if text.has('\t') and not is_list { return clipboard_text.read(text) }
  rows = if is_list { rows_in_list(text, size) } else { rows_in_lines(text, size) }
  if not are_even(rows) { fail Refusal.uneven }
  rows
}

fn rows_in_list(text: Str, size: TableSize) -> List<Row> fails Refusal {
  var rows = List<Row>()
  for piece in text.split(']') {
    (outside, inside) = piece.cut_last('[')
    if not words_in(outside.replace("[", "")).is_empty() { fail Refusal.outside_list }
    row = (inside else continue).trim()

    // A row that has commas can run over several lines. Without them, it's a matrix.
    if row.is_empty() {
      rows.push([])
    } else if row.has(',') {
      rows.push(cells_in(row.trim_suffix(",")))
    } else {
      matrix = rows_in_lines(row, size)
      has_empty_line = matrix.any(it => it.is_empty())
      rows += matrix

      // That already makes the rows uneven, whatever is wrong further on.
      if has_empty_line { break }
    }
  }

  rows
}

// An empty line has no cells.
data Line { cells: Row, ends_with_comma: Bool }

fn rows_in_lines(text: Str, size: TableSize) -> List<Row> {
  lines = lines_in(text)
  if lines.all(line => line.cells.size <= 1) { return as_column(lines) }
  without_spacing(without_closing_commas(lines, size), size)
}

// Empty lines at the end are left out.
fn lines_in(text: Str) -> List<Line> {
  var lines = text.lines()
  while lines.last() is some(last) and last.is_blank() { _ = lines.pop() }
  lines.map(line => Line {
    cells: if line.is_blank() { [] } else { cells_in(line) },
    ends_with_comma: line.trim().ends_with(","),
  })
}

// One column of a spreadsheet has no tabs, and each of its blank cells is an empty line.
fn as_column(lines: [Line]) -> List<Row> {
  lines.map(line => if line.cells.is_empty() { [""] } else { line.cells })
}

// The blank after a full row's last comma isn't a cell. If one row is closed by a comma in that
// way, so is each row that ends with one, or a short row would pass for a full one.
fn without_closing_commas(take lines: List<Line>, size: TableSize) -> List<Row> {
  do_commas_close = lines.any(line => line.ends_with_comma and has_spare_blank(line.cells, size))
  var rows = List<Row>()
  for line in take lines {
    is_closed = has_spare_blank(line.cells, size) or (do_commas_close and line.ends_with_comma)
    var row = take line.cells
    if is_closed { _ = row.pop() }
    rows.push(row)
  }

  rows
}

fn has_spare_blank(row: Row, size: TableSize) -> Bool {
  row.size == size + 1 and row[size].is_empty()
}

// Empty lines are only spacing if all of the table's cells are there without them. Otherwise one
// may stand for a lost row, so it stays as a row with no cells, which makes the rows uneven.
fn without_spacing(take rows: List<Row>, size: TableSize) -> List<Row> {
  filled = rows.filter(row => not row.is_empty())
  if is_size_of_table(filled, size) and are_even(filled) { filled } else { rows }
}

// Splits at commas and spaces. Where a comma has nothing beside it, that's a blank cell.
fn cells_in(row: Str) -> Row {
  var cells = List<Text>()
  for field in row.split(',') {
    if field.is_blank() {
      cells.push("")
    } else if json.try_decode<Text>(field) is some(quoted) {
      cells.push(quoted)
    } else {
      for word in field.words() { cells.push(word.replace("\"", "")) }
    }
  }

  cells
}
