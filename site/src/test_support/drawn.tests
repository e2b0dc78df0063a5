// Random tables for other tests. Products that are picked blindly obey no law, so most of these
// start from a real structure, with its elements shuffled.
import random { Rng }
import ../algebra/checks
import ../algebra/laws { Law }
import ../algebra/operation { Fact, Operation, TableSize, elements }
import ../logic/theory { Theory }
import ../sheet { Sheet }
import ./samples { metacyclic }

// A test takes these as parameters where brute force can't manage larger tables.
pub type SizeUpToThree = Int where 1 <= it <= 3
pub type SizeUpToFive = Int where 1 <= it <= 5
pub type ElementOfThree = Int where 0 <= it < 3

pub fn shuffled(edit rng: Rng, op: Operation) -> Operation {
  order = rng.sample(elements(op.size), op.size)
  Operation.from(op.size, (a, b) => order.find(op.times(order[a], order[b])) else never)
}

pub fn table(edit rng: Rng, size: TableSize) -> Operation {
  k = rng.below(size)
  divisor = rng.choice(elements(size).map(a => a + 1).filter(d => size % d == 0)) else never
  order = rng.sample(elements(size), size)
  op = match rng.below(9) {
    0 => metacyclic(divisor, size / divisor)
    1 if size % 2 == 0 => metacyclic(size / 2, 2, twist: size / 2 - 1)
    1 => metacyclic(size, 1)
    // These are a monoid, a semilattice, a band and a semigroup.
    2 => Operation.from(size, (a, b) => a * b % size)
    3 => Operation.from(size, (a, b) => a & b)
    4 => Operation.from(size, (a, b) => a / divisor * divisor + b % divisor)
    5 => Operation.from(size, (a, b) => min(a + b + 1, size - 1))
    // The first is self-distributive, and the second is a Latin square.
    6 => Operation.from(size, (a, b) => (k * a + (size + 1 - k) * b) % size)
    7 => Operation.from(size, (a, b) => (order[a] + b) % size)
    else => Operation.from(size, (a, b) => if a == 0 or b == 0 { a + b } else { rng.below(size) })
  }

  shuffled(edit rng, op)
}

// Types up to half of a table, and ticks most of its laws. Half of the sheets then get a wrong
// product or an extra law, which often makes them impossible.
pub fn sparse_sheet(edit rng: Rng, size: TableSize) -> Sheet {
  typed_cells = rng.below(size * size / 2 + 1)
  op = table(edit rng, size)
  ticked = Law.all.filter(law => checks.holds(op, law) and rng.chance(0.8))
  identity = checks.identity_of(op) else rng.below(size)
  var made = Sheet(Theory { size, ticked, identity })
  cells = rng.sample(operation.cells(size), typed_cells)
  made.enter_all(cells.map(cell => op.fact_at(cell)))
  match rng.below(6) {
    0 | 1 => if cells.first() is some(cell) {
      made.enter(Fact(cell.row, cell.column, rng.below(size)))
    }
    2 => made.tick(Law.all[rng.below(Law.all.size)], true)
    else => {}
  }

  made
}
