// Being the same is an equivalence, and a renamed table obeys just the laws that it did before.
part of renaming

pub proof fn same_both_ways(one: Operation, other: Operation) {
  claim are_same(one, other) == are_same(other, one)

  prove every renaming: Renaming {
    if renaming.turns(one, other) { are_same(other, one) }
  } by {
    turns_back(renaming, one, other)
  }

  prove every renaming: Renaming {
    if renaming.turns(other, one) { are_same(one, other) }
  } by {
    turns_back(renaming, other, one)
  }
}

pub proof fn same_in_turn(first: Operation, second: Operation, third: Operation) {
  claim if are_same(first, second) and are_same(second, third) { are_same(first, third) }

  prove every one: Renaming {
    every next: Renaming {
      if one.turns(first, second) and next.turns(second, third) { are_same(first, third) }
    }
  } by {
    prove one.then(next).turns(first, third)
  }
}

pub proof fn same_if_equal(one: Operation, other: Operation) {
  require one.size == other.size
  require every a in 0..one.size {
    every b in 0..one.size { one.times(a, b) == other.times(a, b) }
  }

  claim are_same(one, other)

  prove Renaming.unchanged(one.size).turns(one, other)
}

pub proof fn same_laws(one: Operation, other: Operation) {
  require are_same(one, other)
  claim every law: Law { laws.obeys(one, law) == laws.obeys(other, law) }

  prove every renaming: Renaming {
    if renaming.turns(one, other) {
      every law: Law { laws.obeys(one, law) == laws.obeys(other, law) }
    }
  } by {
    keeps_laws(renaming, one, other)
  }
}

fn Renaming.unchanged(size: TableSize) -> Renaming {
  claim result.size == size and every a in 0..size { result.to[a] == a }
  claim never panics

  var to = [Element(0); max_size]
  for a in 0..size { to[a] = a }
  Renaming { size, to, from: to }
}

pub fn Renaming.then(self, next: Renaming) -> Renaming {
  require next.size == @size
  claim result.size == @size and every a in 0..@size { result.to[a] == next.to[@to[a]] }
  claim never panics

  var to = [Element(0); max_size], from = [Element(0); max_size]
  for a in 0..@size {
    to[a] = next.to[@to[a]]
    from[a] = @from[next.from[a]]
  }

  Renaming { size: @size, to, from }
}

pub proof fn keeps_laws(renaming: Renaming, op: Operation, renamed: Operation) {
  require renaming.turns(op, renamed)
  claim every law: Law { laws.obeys(op, law) == laws.obeys(renamed, law) }

  turns_back(renaming, op, renamed)
  prove every law: Law { laws.obeys(op, law) == laws.obeys(renamed, law) } by {
    if laws.obeys(op, law) { keeps_law(renaming, op, renamed, law) }

    // A law that's broken stays broken, or renaming back would mend it.
    if laws.obeys(renamed, law) { keeps_law(renaming.reversed(), renamed, op, law) }
  }
}

pub proof fn turns_back(renaming: Renaming, op: Operation, renamed: Operation) {
  require renaming.turns(op, renamed)
  claim renaming.reversed().turns(renamed, op)
  claim every a in 0..op.size {
    every b in 0..op.size {
      renamed.times(a, b) == renaming.to[op.times(renaming.from[a], renaming.from[b])]
    }
  }
}

proof fn keeps_law(renaming: Renaming, op: Operation, renamed: Operation, law: Law) {
  require renaming.turns(op, renamed) and laws.obeys(op, law)
  claim laws.obeys(renamed, law)

  turns_back(renaming, op, renamed)
  match law {
    :identity | :inverses => {
      prove every e in 0..op.size {
        if laws.is_identity(op, e) { laws.is_identity(renamed, renaming.to[e]) }
      }

      prove every e in 0..op.size {
        if laws.has_inverses(op, e) { laws.has_inverses(renamed, renaming.to[e]) }
      } by {
        keeps_inverses(renaming, op, renamed, e)
      }
    }
    :latin_rows => keeps_latin_rows(renaming, op, renamed)
    :latin_columns => keeps_latin_columns(renaming, op, renamed)
    else => {}
  }
}

proof fn keeps_inverses(renaming: Renaming, op: Operation, renamed: Operation, e: Element) {
  require renaming.turns(op, renamed) and laws.has_inverses(op, e)
  claim laws.has_inverses(renamed, renaming.to[e])

  prove every a in 0..op.size { laws.has_inverse(renamed, a, renaming.to[e]) } by {
    prove laws.has_inverse(op, renaming.from[a], e)
  }
}

proof fn keeps_latin_rows(renaming: Renaming, op: Operation, renamed: Operation) {
  require renaming.turns(op, renamed) and laws.has_latin_rows(op)
  claim laws.has_latin_rows(renamed)

  turns_back(renaming, op, renamed)
  prove every a in 0..op.size {
    every product in 0..op.size { laws.is_once_in_row(renamed, a, product) }
  } by {
    prove laws.is_once_in_row(op, renaming.from[a], renaming.from[product])
  }
}

proof fn keeps_latin_columns(renaming: Renaming, op: Operation, renamed: Operation) {
  require renaming.turns(op, renamed) and laws.has_latin_columns(op)
  claim laws.has_latin_columns(renamed)

  turns_back(renaming, op, renamed)
  prove every a in 0..op.size {
    every product in 0..op.size { laws.is_once_in_column(renamed, a, product) }
  } by {
    prove laws.is_once_in_column(op, renaming.from[a], renaming.from[product])
    prove every b in 0..op.size {
      renamed.times(renaming.to[b], a) == renaming.to[op.times(b, renaming.from[a])]
    }
  }
}
