// A partly filled table that remembers how each product got there, and can take the latest ones
// back. Nothing in this folder is trusted: what it finds is checked before it's shown.
import ../algebra/operation { Cell, Element, Fact, Operation, max_size }
import ../logic/argument { Refutation, Step }
import ../logic/theory { Theory }

type Square = [[Element?; max_size]; max_size]

const blank: Square = [[none; max_size]; max_size]

pub type Board {
  pub readonly theory: Theory,
  pub readonly has_latin_rows: Bool,
  pub readonly has_latin_columns: Bool,
  // Every product in the order that it came, and the steps for those that were deduced.
  pub readonly facts: List<Fact> = [],
  pub readonly steps: List<Step> = [],
  // How many of the facts have had their consequences drawn.
  followed: Size = 0,
  // Each of these finds one part of a fact from the other two.
  products: Square = blank,
  columns: Square = blank,
  rows: Square = blank,
}

// A moment that the board can go back to.
pub type Mark { facts: Size, steps: Size, followed: Size }

pub fn Board.new(theory: Theory) -> Board {
  Board {
    theory,
    has_latin_rows: theory.requires(:latin_rows),
    has_latin_columns: theory.requires(:latin_columns),
  }
}

pub fn Board.times(self, a: Element, b: Element) -> Element? { @products[a][b] }

pub fn Board.has(self, fact: Fact) -> Bool { @times(fact.row, fact.column) == fact.product }

// Where a product is in a row. It's always none unless the rows are Latin.
pub fn Board.column_of(self, row: Element, product: Element) -> Element? { @columns[row][product] }

// Where a product is in a column. It's always none unless the columns are Latin.
pub fn Board.row_of(self, column: Element, product: Element) -> Element? { @rows[column][product] }

pub fn Board.admits(self, row: Element, column: Element, product: Element) -> Bool {
  if @times(row, column) is some(other) { return other == product }
  @column_of(row, product) is none and @row_of(column, product) is none
}

// A product on the board that this one can't stand beside.
pub fn Board.clashing(self, fact: Fact) -> Fact? {
  Fact { row, column, product } = fact
  if @times(row, column) is some(other) {
    return if other == product { none } else { Fact(row, column, other) }
  }

  if @column_of(row, product) is some(other) { return Fact(row, other, product) }
  if @row_of(column, product) is some(other) { return Fact(other, column, product) }
  none
}

// Adds a product without a reason.
pub fn Board.suppose(edit self, fact: Fact) fails Refutation {
  if @clashing(fact) is some(other) { fail Refutation.by_clash(fact, other) }
  if not @has(fact) { @write(fact) }
}

pub fn Board.conclude(edit self, take step: Step) fails Refutation {
  fact = step.fact
  if @clashing(fact) is some(other) { fail Refutation.by_clash(fact, other).after([step]) }
  if @has(fact) { return }
  @write(fact)
  @steps.push(step)
}

fn Board.write(edit self, fact: Fact) {
  @facts.push(fact)
  @products[fact.row][fact.column] = fact.product
  if @has_latin_rows { @columns[fact.row][fact.product] = fact.column }
  if @has_latin_columns { @rows[fact.column][fact.product] = fact.row }
}

// Facts are followed up oldest first, which keeps the explanations short.
pub fn Board.next_to_follow(edit self) -> Fact? {
  fact = try @facts.get(@followed)
  @followed += 1
  fact
}

pub fn Board.mark(self) -> Mark {
  Mark { facts: @facts.size, steps: @steps.size, followed: @followed }
}

pub fn Board.steps_since(self, mark: Mark) -> [Step] { @steps[mark.steps..] }

// Goes back to a mark, and returns the steps that were taken since.
pub fn Board.rewind(edit self, mark: Mark) -> List<Step> {
  while @facts.size > mark.facts and @facts.pop() is some(fact) {
    @products[fact.row][fact.column] = none
    @columns[fact.row][fact.product] = none
    @rows[fact.column][fact.product] = none
  }

  @followed = mark.followed
  @steps.split_off(mark.steps)
}

pub fn Board.finished(self) -> Operation? {
  if @facts.size < @theory.size * @theory.size { return none }
  Operation.from(@theory.size, (a, b) => @times(a, b) else panic("a full board has an empty cell"))
}
