// A renaming only reorders the terms of each sum that goes into a color.
part of colors

pub proof fn keeps_colors(renaming: Renaming, op: Operation, renamed: Operation) {
  require renaming.turns(op, renamed)
  claim keeps(renaming, colors_of(op), colors_of(renamed))

  // There's one step for each round of refining.
  keeps_refined(renaming, op, renamed, plain, plain)
  keeps_refined(renaming, op, renamed, refined(op, plain), refined(renamed, plain))
}

proof fn keeps_refined(it: Renaming, op: Operation, renamed: Operation, was: Colors, now: Colors) {
  require it.turns(op, renamed) and keeps(it, was, now)
  claim keeps(it, refined(op, was), refined(renamed, now))

  prove every a in 0..op.size {
    total(op.size, pairs(renamed, now, it.to[a])) == total(op.size, pairs(op, was, a))
  } by {
    prove every b in 0..op.size {
      of_pair(renamed, now, it.to[a], it.to[b]) == of_pair(op, was, a, b)
    } by {
      prove every c in 0..op.size {
        of_triple(renamed, now, it.to[a], it.to[b], it.to[c]) == of_triple(op, was, a, b, c)
      } by {
        keeps_shape(it, op, renamed, a, b, c)
      }

      keeps_total(it, triples(op, was, a, b), triples(renamed, now, it.to[a], it.to[b]))
    }

    keeps_total(it, pairs(op, was, a), pairs(renamed, now, it.to[a]))
  }
}

proof fn keeps_shape(
  it: Renaming,
  op: Operation,
  renamed: Operation,
  a: Element,
  b: Element,
  c: Element,
) {
  require it.turns(op, renamed) and a < op.size and b < op.size and c < op.size
  claim identical(shape(renamed, it.to[a], it.to[b], it.to[c]), shape(op, a, b, c))
  claim renamed.times(it.to[c], it.to[a]) == it.to[op.times(c, a)]

  prove every x in 0..op.size {
    every y in 0..op.size { (it.to[x] == it.to[y]) == (x == y) }
  }

  prove every i in 0..13 {
    shape(renamed, it.to[a], it.to[b], it.to[c])[i] == shape(op, a, b, c)[i]
  } by {
    cases i
  }
}

proof fn keeps_total(renaming: Renaming, before: Colors, after: Colors) {
  require keeps(renaming, before, after)
  claim total(renaming.size, before) == total(renaming.size, after)

  all = range_list(0, renaming.size)
  moved = all.map(a => Int(renaming.to[a]))
  prove every a in 0..renaming.size { moved[renaming.from[a]] == a }
  prove moved.all_distinct(a => a) and all.all_distinct(a => a)
  prove every a in moved + all { moved.count_of(a) == all.count_of(a) } by {
    counted_once(moved, a)
    counted_once(all, a)
  }

  permutation_sum(moved, all, a => Int(after.get(a) else 0))
  prove before[..renaming.size] == moved.map(a => after.get(a) else 0)
  prove after[..renaming.size] == all.map(a => after.get(a) else 0)
}

proof fn counted_once(numbers: [Int], n: Int) {
  require numbers.all_distinct(it => it)
  claim numbers.count_of(n) == if numbers.has(n) { 1 } else { 0 }

  if not numbers.is_empty() { counted_once(numbers[..numbers.size - 1], n) }
}
