// Reads a block of products that was copied from a spreadsheet, from text or from a nested list.
import extra/data_table/clipboard_text
import ./algebra/operation { Cell, Fact }
import ./names { Names, words_in }

pub type Refusal = nothing | too_large(rows: Int, columns: Int) | unknown_name(Text)

pub fn Refusal.message(self) -> Text {
  match self {
    :nothing => "There were no products to paste."
    :too_large(rows, columns) =>
      "Nothing was pasted: a block of {rows} by {columns} doesn't fit here."
    :unknown_name(name) => "Nothing was pasted: no element is called “{name.first_bytes(20)}”."
  }
}

// The block goes in from the selected cell, unless it's the size of the whole table. A dot or a
// blank skips a cell.
pub fn read_block(text: Str, names: Names, selected: Cell) -> List<Fact> fails Refusal {
  size = names.all.size
  rows = rows_in(text)
  width = rows.map(row => row.size).max() else 0
  corner = if rows.size == size and width == size { Cell { row: 0, column: 0 } } else { selected }
  if corner.row + rows.size > size or corner.column + width > size {
    fail Refusal.too_large(rows.size, width)
  }

  var facts = List<Fact>()
  for down, row in rows {
    for across, name in row {
      if name.trim() is "" | "." { continue }
      product = names.find(name.trim()) else fail Refusal.unknown_name(name)
      facts.push(Fact(corner.row + down, corner.column + across, product))
    }
  }

  if facts.is_empty() { fail Refusal.nothing }
  facts
}

fn rows_in(text: Str) -> List<List<Text>> {
  if text.has('\t') and not text.has('[') { return clipboard_text.read(text) }
  plain = text.replace("[", "").replace("]", "\n").replace("\"", "")
  plain.lines().map(line => words_in(line)).filter(row => not row.is_empty())
}
