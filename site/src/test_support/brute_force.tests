// A slow and plain way to finish tables, to compare the search with. It shares none of the search's
// code, and has its own reading of the laws.
import ../algebra/laws { Law }
import ../algebra/operation { Fact, Operation }
import ../logic/theory { Theory }

type Grid { size: Int, identity: Int, laws: List<Law>, cells: List<Int?> }

fn Grid.new(theory: Theory, typed: [Fact]) -> Grid {
  size = theory.size
  var cells: List<Int?> = List.filled(size * size, none)
  for fact in typed { cells[fact.row * size + fact.column] = fact.product }
  Grid { size, identity: theory.identity, laws: theory.ticked, cells }
}

fn Grid.times(self, a: Int?, b: Int?) -> Int? { @cells[(try a) * @size + (try b)] }

fn differ(one: Int?, other: Int?) -> Bool { one is some(a) and other is some(b) and a != b }

// Whether the cells that are filled so far break a law, at some elements that begin with a and b.
fn Grid.breaks(self, law: Law, a: Int, b: Int) -> Bool {
  (e, ab, ba) = (@identity, @times(a, b), @times(b, a))
  match law {
    :associative => @any_element(c => differ(@times(ab, c), @times(a, @times(b, c))))
    :identity => b == e and (differ(ab, a) or differ(ba, a))
    :inverses => @breaks(:identity, a, b)
      or (b == e
        and not @any_element(c => not differ(@times(a, c), e) and not differ(@times(c, a), e)))
    :commutative => differ(ab, ba)
    :latin_rows => ab is not none and @any_element(c => c != b and @times(a, c) == ab)
    :latin_columns => ab is not none and @any_element(c => c != a and @times(c, b) == ab)
    :idempotent => a == b and differ(ab, a)
    :distributive => @any_element(c => differ(@times(ab, c), @times(@times(a, c), @times(b, c))))
  }
}

fn Grid.any_element(self, is_it: fn(Int) -> Bool) -> Bool {
  for a in 0..@size {
    if is_it(a) { return true }
  }

  false
}

fn Grid.is_broken(self) -> Bool {
  @laws.any(law => @any_element(a => @any_element(b => @breaks(law, a, b))))
}

fn Grid.with_product(self, cell: Int, product: Int) -> Grid {
  var filled = self
  filled.cells[cell] = product
  filled
}

fn Grid.ways_to_fill(self, cell: Int) -> List<Grid> {
  List.filled_by(@size, product => @with_product(cell, product)).filter(it => not it.is_broken())
}

// Tries each product in the cell that has the fewest left. The grid mustn't be broken already.
fn Grid.completion(self) -> Grid? {
  var narrowest: List<Grid>? = none
  for cell, product in @cells {
    if product is not none { continue }
    ways = @ways_to_fill(cell)
    if narrowest is some(best) and best.size <= ways.size { continue }
    narrowest = ways
    if ways.size <= 1 { break }
  }

  choices = narrowest else return self
  for way in choices {
    if way.completion() is some(done) { return done }
  }

  none
}

pub fn can_finish(theory: Theory, typed: [Fact]) -> Bool {
  grid = Grid(theory, typed)
  not grid.is_broken() and grid.completion() is not none
}

fn Grid.completions(self) -> List<Operation> {
  cell = @cells.find_where(it => it is none)
    else return [Operation.from(@size, (a, b) => @times(a, b) else never)]
  @ways_to_fill(cell).flat_map(way => way.completions())
}

pub fn all_completions(theory: Theory, typed: [Fact]) -> List<Operation> {
  grid = Grid(theory, typed)
  if grid.is_broken() { [] } else { grid.completions() }
}

// The products that all completions share, in reading order, or none if there's no completion.
pub fn shared_products(theory: Theory, typed: [Fact]) -> List<Fact>? {
  grid = Grid(theory, typed)
  if grid.is_broken() { return none }
  var found: List<Grid> = [try grid.completion()]
  var shared = List<Fact>()
  for cell in 0..grid.cells.size {
    usual = found[0].cells[cell] else never
    if grid.cells[cell] is none {
      for way in grid.ways_to_fill(cell) {
        if way.cells[cell] == usual or found.any(it => it.cells[cell] != usual) { continue }
        if way.completion() is some(other) { found.push(other) }
      }
    }

    if found.all(it => it.cells[cell] == usual) {
      shared.push(Fact(cell / grid.size, cell % grid.size, usual))
    }
  }

  shared
}

// A table's products in reading order, under each order of its elements.
pub fn renamings(op: Operation) -> List<List<Int>> {
  var orders: List<List<Int>> = [[]]
  for a in 0..op.size {
    orders = orders.flat_map(it => List.filled_by(a + 1, at => it[..at] + [a] + it[at..]))
  }

  orders.map(
    order => order.flat_map(a => order.map(b => Int(order.find(op.times(a, b)) else never)))
  )
}

// Two tables have the same shape exactly when one is a renaming of the other.
pub fn shape_of(op: Operation) -> List<Int> { renamings(op).min() else never }
