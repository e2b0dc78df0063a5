// Looks for a renaming by trying every one that might do. So when it finds none, there is none.
import ../algebra/operation { Element, Fact, Operation, elements, max_size }
import ../algebra/renaming { Renaming, are_same, turns_back }
import ../logic/symmetry { Swap }
import ../logic/theory { has_all }
import ./colors { Colors, colors_of, keeps_colors, plain }

part proofs/matching

// A table that's ready to be compared with others.
pub type Colored { pub readonly op: Operation, colors: Colors }
  claim @colors == colors_of(@op)

pub fn Colored.new(op: Operation) -> Colored {
  claim result.op == op

  Colored { op, colors: colors_of(op) }
}

pub fn Colored.is_same_as(self, other: Colored) -> Bool {
  claim result == are_same(@op, other.op)

  proof same_means_same_colors(@op, other.op)
  if @op.size != other.op.size { return false }
  for a in 0..@op.size {
    if not other.colors.has(@colors[a]) { return false }
  }

  goal = Goal { facts: @op.facts(), into: other.op, before: @colors, after: other.colors }
  proof met_by_just_the_renamings(goal, @op)
  goal.search(Partial {}) is not none
}

// Renames a table so that it has these products.
pub fn renamed_to_have(op: Operation, facts: [Fact]) -> Operation? {
  require facts.all(fact => fact.fits(op.size))
  claim if result is some(renamed) { are_same(op, renamed) and has_all(renamed, facts) }
  claim if result is none {
    every other: Operation { not (are_same(other, op) and has_all(other, facts)) }
  }

  goal = Goal { facts, into: op, before: plain, after: plain }
  found = try goal.search(Partial {})
  found.reversed().operation(op)
}

// Asks for a renaming that turns the facts into products of a table, and keeps each element's
// color.
type Goal { facts: List<Fact>, into: Operation, before: Colors, after: Colors }
  claim every fact in @facts { fact.fits(@into.size) }

spec fn Goal.fits_facts(self, renaming: Renaming) -> Bool {
  renaming.size == @into.size and every fact in @facts { @into.has(renaming.fact(fact)) }
}

spec fn Goal.is_met_by(self, renaming: Renaming) -> Bool {
  @fits_facts(renaming) and colors.keeps(renaming, @before, @after)
}

// The part of a renaming that has been chosen so far.
type Partial {
  to: [Element?; max_size] = [none; max_size],
  from: [Element?; max_size] = [none; max_size],
}
  claim every a in 0..max_size {
    (@to[a] is none or @from[@to[a] else 0] == a)
      and (@from[a] is none or @to[@from[a] else 0] == a)
  }

spec fn Partial.leads_to(self, renaming: Renaming) -> Bool {
  every a in 0..max_size {
    if @to[a] is some(b) { a < renaming.size and renaming.to[a] == b }
  }
}

// Whether some renaming that goes on from this part meets the goal, and sends a to b.
spec fn Goal.can_send(self, partial: Partial, a: Element, b: Element) -> Bool {
  any renaming: Renaming {
    @is_met_by(renaming) and partial.leads_to(renaming) and renaming.to[a] == b
  }
}

fn Partial.sending(self, a: Element, b: Element) -> Partial {
  require @to[a] is none and @from[b] is none
  claim every x in 0..max_size {
    result.to[x] == if x == a { some(b) } else { @to[x] }
  }

  var to = @to, from = @from
  to[a] = b
  from[b] = a
  Partial { to, from }
}

fn Goal.search(self, partial: Partial) -> Renaming? {
  claim if result is some(found) { @fits_facts(found) }
  claim if result is none {
    every renaming: Renaming { not (@is_met_by(renaming) and partial.leads_to(renaming)) }
  }

  a = @narrowest(partial) else return @finished(partial)
  var failed = List<Element>()
  for b in 0..@into.size {
    invariant every tried in 0..b { not @can_send(partial, a, tried) }
    invariant every other in failed { other < b and partial.from[other] is none }

    if not @allows(partial, a, b) { continue }
    if failed.first_where(other => @are_alike(other, b)) is some(other) {
      proof alike_does_as_well(self, partial, a, other, b)
      continue
    }

    if @search(partial.sending(a, b)) is some(found) { return found }
    failed.push(b)
  }

  none
}

// If exchanging two elements leaves the table as it is, then either does as well as the other.
fn Goal.are_alike(self, one: Element, other: Element) -> Bool {
  require one < @into.size and other < @into.size

  @after[one] == @after[other] and Swap { one, other }.operation(@into) == @into
}

fn Goal.finished(self, partial: Partial) -> Renaming? {
  claim if result is some(found) { @fits_facts(found) }
  claim if result is none {
    every renaming: Renaming { not (@fits_facts(renaming) and partial.leads_to(renaming)) }
  }

  var to = [Element(0); max_size], from = [Element(0); max_size]
  for a in 0..@into.size {
    to[a] = partial.to[a] else panic("an element wasn't renamed")
    from[a] = partial.from[a] else panic("a name wasn't used")
  }

  renaming = Renaming { size: @into.size, to, from }
  if @facts.all(fact => @into.has(renaming.fact(fact))) { renaming } else { none }
}

// The element that has the fewest places left to go. A tie goes to the one that most is known
// about, or an element that no fact mentions would be tried everywhere in vain.
fn Goal.narrowest(self, partial: Partial) -> Element? {
  claim if result is some(a) { a < @into.size and partial.to[a] is none }

  // A product of two renamed elements has only one place, and is quick to spot.
  for it in @facts {
    is_forced = partial.to[it.row] is not none and partial.to[it.column] is not none
    if is_forced and partial.to[it.product] is none { return it.product }
  }

  var best: Element? = none, best_rank = (0, 0)
  for a in 0..@into.size {
    if partial.to[a] is not none { continue }
    places = elements(@into.size).count(b => @allows(partial, a, b))
    if places <= 1 { return a }
    rank = (places, -@facts.count(it => it.row == a or it.column == a or it.product == a))
    if best is none or rank < best_rank { (best, best_rank) = (a, rank) }
  }

  best
}

fn Goal.allows(self, partial: Partial, a: Element, b: Element) -> Bool {
  require a < @into.size and partial.to[a] is none
  claim if result { partial.from[b] is none } else { not @can_send(partial, a, b) }

  if partial.from[b] is not none or @before[a] != @after[b] { return false }
  more = partial.sending(a, b)
  @facts.all(fact => @is_open(more, fact))
}

fn Goal.is_open(self, partial: Partial, fact: Fact) -> Bool {
  claim every renaming: Renaming {
    if @is_met_by(renaming) and partial.leads_to(renaming) and @facts.has(fact) { result }
  }

  row = partial.to[fact.row] else return true
  column = partial.to[fact.column] else return true
  product = @into.times(row, column)
  if partial.to[fact.product] is some(chosen) { return chosen == product }
  partial.from[product] is none and @before[fact.product] == @after[product]
}
