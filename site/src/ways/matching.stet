// Looks for a renaming by trying every one that might do. So when it finds none, there is none.
import ../logic/symmetry { Swap }
import ./colors { colors_of }
import ../algebra/operation { Element, Fact, Operation, elements, max_size }
import ../algebra/renaming { Renaming, are_same }

// A table that's ready to be compared with others.
pub type Colored { pub readonly op: Operation, colors: List<u32> }
  claim @colors == colors_of(@op)

pub fn Colored.new(op: Operation) -> Colored {
  claim result.op == op

  Colored { op, colors: colors_of(op) }
}

pub fn Colored.is_same_as(self, other: Colored) -> Bool {
  claim result == are_same(@op, other.op)

  if @op.size != other.op.size or not @colors.all(it => other.colors.has(it)) { return false }
  facts = operation.cells(@op.size).map(cell => @op.fact_at(cell))
  goal = Goal { facts, into: other.op, before: @colors, after: other.colors }
  goal.search(Partial {}) is not none
}

// Renames a table so that it has these products.
pub fn renamed_to_have(op: Operation, facts: [Fact]) -> Operation? {
  require facts.all(fact => fact.fits(op.size))
  claim if result is some(renamed) { are_same(op, renamed) and facts.all(it => renamed.has(it)) }
  claim if result is none {
    every other: Operation { not (are_same(other, op) and facts.all(it => other.has(it))) }
  }

  plain = List.filled(op.size, u32(0))
  found = try Goal { facts, into: op, before: plain, after: plain }.search(Partial {})
  found.reversed().operation(op)
}

// Asks for a renaming that turns the facts into products of a table, and one list of colors into
// the other.
type Goal { facts: [Fact], into: read Operation, before: [u32], after: [u32] }

spec fn Goal.is_met_by(self, renaming: Renaming) -> Bool {
  renaming.size == @into.size
    and colors.keeps(renaming, @before, @after)
    and every fact in @facts { fact.fits(@into.size) and @into.has(renaming.fact(fact)) }
}

// The part of a renaming that has been chosen so far.
type Partial {
  to: [Element?; max_size] = [none; max_size],
  from: [Element?; max_size] = [none; max_size],
}

spec fn Partial.leads_to(self, renaming: Renaming) -> Bool {
  every a in 0..renaming.size {
    (@to[a] is none or @to[a] == renaming.to[a])
      and (@from[a] is none or @from[a] == renaming.from[a])
  }
}

fn Partial.sending(self, a: Element, b: Element) -> Partial {
  var more = self
  more.to[a] = b
  more.from[b] = a
  more
}

fn Goal.search(self, partial: Partial) -> Renaming? {
  claim if result is some(found) {
    found.size == @into.size and every fact in @facts { @into.has(found.fact(fact)) }
  }

  claim if result is none {
    every renaming: Renaming { not (@is_met_by(renaming) and partial.leads_to(renaming)) }
  }

  a = @narrowest(partial) else return @finished(partial)
  var failed = List<Element>()
  for b in 0..@into.size {
    if not @allows(partial, a, b) or failed.any(other => @are_alike(other, b)) { continue }
    if @search(partial.sending(a, b)) is some(found) { return found }
    failed.push(b)
  }

  none
}

// If exchanging two elements leaves the table as it is, then either does as well as the other.
fn Goal.are_alike(self, one: Element, other: Element) -> Bool {
  @after[one] == @after[other] and Swap { one, other }.operation(@into) == @into
}

fn Goal.finished(self, partial: Partial) -> Renaming? {
  var to = [Element(0); max_size], from = [Element(0); max_size]
  for a in 0..@into.size {
    to[a] = partial.to[a] else panic("an element wasn't renamed")
    from[a] = partial.from[a] else panic("a name wasn't used")
  }

  renaming = Renaming { size: @into.size, to, from }
  if @facts.all(fact => @into.has(renaming.fact(fact))) { renaming } else { none }
}

// The element that has the fewest places left to go. A tie goes to the one that most is known
// about, or an element that no fact mentions would be tried everywhere in vain.
fn Goal.narrowest(self, partial: Partial) -> Element? {
  claim if result is some(a) { a < @into.size }

  // A product of two renamed elements has only one, and is quick to spot.
  for it in @facts {
    is_forced = partial.to[it.row] is not none and partial.to[it.column] is not none
    if is_forced and partial.to[it.product] is none and it.fits(@into.size) { return it.product }
  }

  var best: Element? = none, best_rank = (0, 0)
  for a in 0..@into.size {
    if partial.to[a] is not none { continue }
    places = elements(@into.size).count(b => @allows(partial, a, b))
    if places <= 1 { return a }
    rank = (places, -@facts.count(it => it.row == a or it.column == a or it.product == a))
    if best is none or rank < best_rank { (best, best_rank) = (a, rank) }
  }

  best
}

fn Goal.allows(self, partial: Partial, a: Element, b: Element) -> Bool {
  require a < @into.size and b < @into.size
  claim every renaming: Renaming {
    if @is_met_by(renaming) and partial.leads_to(renaming) and renaming.to[a] == b { result }
  }

  if partial.from[b] is not none or @before[a] != @after[b] { return false }
  more = partial.sending(a, b)
  @facts.all(fact => @is_open(more, fact))
}

fn Goal.is_open(self, partial: Partial, fact: Fact) -> Bool {
  row = partial.to[fact.row] else return true
  column = partial.to[fact.column] else return true
  product = @into.times(row, column)
  if partial.to[fact.product] is some(chosen) { return chosen == product }
  partial.from[product] is none and @before[fact.product] == @after[product]
}
