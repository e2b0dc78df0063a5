// Two tables are the same up to renaming if some order of one's elements turns it into the other.
// No law can tell such tables apart.
import ./laws { Law }
import ./operation { Element, Fact, Operation, TableSize, max_size }

part proofs/renaming

// Element a becomes `to[a]`, and `from` undoes that. The places past `size` mean nothing.
pub data Renaming { size: TableSize, to: [Element; max_size], from: [Element; max_size] }
  where every a in 0..size {
    to[a] < size and from[a] < size and from[to[a]] == a and to[from[a]] == a
  }

pub fn Renaming.reversed(self) -> Renaming { Renaming { size: @size, to: @from, from: @to } }

pub fn Renaming.fact(self, fact: Fact) -> Fact {
  Fact(@to[fact.row], @to[fact.column], @to[fact.product])
}

pub spec fn Renaming.turns(self, op: Operation, into: Operation) -> Bool {
  op.size == @size and into.size == @size and every a in 0..@size {
    every b in 0..@size { into.times(@to[a], @to[b]) == @to[op.times(a, b)] }
  }
}

pub spec fn are_same(one: Operation, other: Operation) -> Bool {
  any renaming: Renaming { renaming.turns(one, other) }
}

pub fn Renaming.operation(self, op: Operation) -> Operation {
  require op.size == @size
  claim @turns(op, result)
  claim never panics

  var products = op.products
  for a in 0..@size {
    for b in 0..@size { products[a][b] = @to[op.times(@from[a], @from[b])] }
  }

  prove every a in 0..@size {
    every b in 0..@size { products[a][b] == @to[op.times(@from[a], @from[b])] }
  }

  Operation { size: @size, products }
}
