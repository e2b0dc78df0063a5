// Elements, single products and finished tables. An element is its position in the table's heading,
// and only gets a name when it's shown.
import json { Json }

pub const max_size = 12

pub type Element = Int where 0 <= it < max_size
pub type TableSize = Int where 1 <= it <= max_size

pub data Cell { row: Element, column: Element }

pub spec fn Cell.fits(self, size: TableSize) -> Bool { @row < size and @column < size }

// The statement that row·column = product.
pub data Fact { row: Element, column: Element, product: Element }
pub Fact is Json

pub fn Fact.new(row: Element, column: Element, product: Element) -> Fact {
  Fact { row, column, product }
}

pub fn Fact.cell(self) -> Cell { Cell { row: @row, column: @column } }

pub fn Fact.fits(self, size: TableSize) -> Bool {
  @row < size and @column < size and @product < size
}

pub fn elements(size: TableSize) -> List<Element> {
  claim result.size == size and every a in 0..size { result[a] == a }
  claim every a: Element { result.has(a) == (a < size) }

  List.filled_by(size, a => Element(a))
}

// Every cell of a table, in reading order.
pub fn cells(size: TableSize) -> List<Cell> {
  claim every cell: Cell { result.has(cell) == cell.fits(size) }

  elements(size).flat_map(row => cells_in_row(size, row))
}

fn cells_in_row(size: TableSize, row: Element) -> List<Cell> {
  claim every cell: Cell { result.has(cell) == (cell.row == row and cell.column < size) }

  elements(size).map(column => Cell { row, column })
}

// A finished table. It always has room for the largest size, and the cells past `size` mean
// nothing.
pub data Operation { size: TableSize, products: [[Element; max_size]; max_size] }
  where every a in 0..size {
    every b in 0..size { products[a][b] < size }
  }

pub fn Operation.from(size: TableSize, product_of: fn(Element, Element) -> Int) -> Operation {
  var products = [[Element(0); max_size]; max_size]
  for a in 0..size {
    for b in 0..size { products[a][b] = product_of(a, b) }
  }

  Operation { size, products }
}

pub fn Operation.times(self, a: Element, b: Element) -> Element { @products[a][b] }

pub fn Operation.has(self, fact: Fact) -> Bool {
  fact.fits(@size) and @times(fact.row, fact.column) == fact.product
}

pub fn Operation.fact_at(self, cell: Cell) -> Fact {
  Fact(cell.row, cell.column, @times(cell.row, cell.column))
}

pub fn Operation.facts(self) -> List<Fact> {
  claim every fact: Fact { result.has(fact) == @has(fact) }

  all = cells(@size)
  prove every fact: Fact {
    if @has(fact) { all.has(fact.cell()) and @fact_at(fact.cell()) == fact }
  }

  all.map(cell => @fact_at(cell))
}

pub fn Operation.row(self, row: Element) -> List<Element> {
  List.filled_by(@size, column => @times(row, column))
}

pub fn Operation.column(self, column: Element) -> List<Element> {
  List.filled_by(@size, row => @times(row, column))
}
