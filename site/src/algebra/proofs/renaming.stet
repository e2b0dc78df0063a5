// A renamed table obeys just the laws that it did before.
part of renaming

pub proof fn keeps_laws(renaming: Renaming, op: Operation, renamed: Operation) {
  require renaming.turns(op, renamed)
  claim every law: Law { laws.obeys(op, law) == laws.obeys(renamed, law) }

  turns_back(renaming, op, renamed)
  prove every law: Law { laws.obeys(op, law) == laws.obeys(renamed, law) } by {
    if laws.obeys(op, law) { keeps_law(renaming, op, renamed, law) }
    if laws.obeys(renamed, law) { keeps_law(renaming.reversed(), renamed, op, law) }
  }
}

pub proof fn turns_back(renaming: Renaming, op: Operation, renamed: Operation) {
  require renaming.turns(op, renamed)
  claim renaming.reversed().turns(renamed, op)
  claim every a in 0..op.size {
    every b in 0..op.size {
      renamed.times(a, b) == renaming.to[op.times(renaming.from[a], renaming.from[b])]
    }
  }
}

proof fn keeps_law(renaming: Renaming, op: Operation, renamed: Operation, law: Law) {
  require renaming.turns(op, renamed) and laws.obeys(op, law)
  claim laws.obeys(renamed, law)

  turns_back(renaming, op, renamed)
  match law {
    :identity | :inverses => {
      prove every e in 0..op.size {
        if laws.is_identity(op, e) { laws.is_identity(renamed, renaming.to[e]) }
      }

      prove every e in 0..op.size {
        if laws.has_inverses(op, e) { laws.has_inverses(renamed, renaming.to[e]) }
      } by {
        keeps_inverses(renaming, op, renamed, e)
      }
    }
    :latin_rows => keeps_latin_rows(renaming, op, renamed)
    :latin_columns => keeps_latin_columns(renaming, op, renamed)
    else => {}
  }
}

proof fn keeps_inverses(renaming: Renaming, op: Operation, renamed: Operation, e: Element) {
  require renaming.turns(op, renamed) and laws.has_inverses(op, e)
  claim laws.has_inverses(renamed, renaming.to[e])

  prove every a in 0..op.size { laws.has_inverse(renamed, a, renaming.to[e]) } by {
    prove laws.has_inverse(op, renaming.from[a], e)
    prove every b in 0..op.size {
      renamed.times(a, renaming.to[b]) == renaming.to[op.times(renaming.from[a], b)]
    }
  }
}

proof fn keeps_latin_rows(renaming: Renaming, op: Operation, renamed: Operation) {
  require renaming.turns(op, renamed) and laws.has_latin_rows(op)
  claim laws.has_latin_rows(renamed)

  turns_back(renaming, op, renamed)
  prove every a in 0..op.size {
    every product in 0..op.size { laws.is_once_in_row(renamed, a, product) }
  } by {
    prove laws.is_once_in_row(op, renaming.from[a], renaming.from[product])
    prove every b in 0..op.size {
      renamed.times(a, renaming.to[b]) == renaming.to[op.times(renaming.from[a], b)]
    }
  }
}

proof fn keeps_latin_columns(renaming: Renaming, op: Operation, renamed: Operation) {
  require renaming.turns(op, renamed) and laws.has_latin_columns(op)
  claim laws.has_latin_columns(renamed)

  turns_back(renaming, op, renamed)
  prove every a in 0..op.size {
    every product in 0..op.size { laws.is_once_in_column(renamed, a, product) }
  } by {
    prove laws.is_once_in_column(op, renaming.from[a], renaming.from[product])
    prove every b in 0..op.size {
      renamed.times(renaming.to[b], a) == renaming.to[op.times(b, renaming.from[a])]
    }
  }
}
