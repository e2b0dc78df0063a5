// Why each goal asks the right question, and why a search may skip what it does.
part of matching

proof fn same_means_same_colors(op: Operation, other: Operation) {
  claim if are_same(op, other) {
    op.size == other.size and every a in 0..op.size { colors_of(other).has(colors_of(op)[a]) }
  }

  prove every renaming: Renaming {
    if renaming.turns(op, other) { colors.keeps(renaming, colors_of(op), colors_of(other)) }
  } by {
    keeps_colors(renaming, op, other)
  }
}

proof fn met_by_just_the_renamings(goal: Goal, op: Operation) {
  require op.size == goal.into.size and every fact: Fact { goal.facts.has(fact) == op.has(fact) }
  require goal.before == colors_of(op) and goal.after == colors_of(goal.into)
  claim every renaming: Renaming {
    if renaming.turns(op, goal.into) { goal.is_met_by(renaming) }
  }

  claim every renaming: Renaming {
    if goal.fits_facts(renaming) { renaming.turns(op, goal.into) }
  }

  prove every renaming: Renaming {
    if renaming.turns(op, goal.into) { goal.is_met_by(renaming) }
  } by {
    keeps_colors(renaming, op, goal.into)
  }

  prove every a in 0..op.size {
    every b in 0..op.size { goal.facts.has(Fact(a, b, op.times(a, b))) }
  }
}

proof fn alike_does_as_well(
  goal: Goal,
  partial: Partial,
  a: Element,
  one: Element,
  other: Element,
) {
  require a < goal.into.size and one < goal.into.size and other < goal.into.size
  require partial.from[one] is none and partial.from[other] is none and goal.are_alike(one, other)
  claim if goal.can_send(partial, a, other) { goal.can_send(partial, a, one) }

  swap = Swap { one, other }.renaming(goal.into.size)
  prove every renaming: Renaming {
    if goal.is_met_by(renaming) and partial.leads_to(renaming) and renaming.to[a] == other {
      goal.can_send(partial, a, one)
    }
  } by {
    swapped = renaming.then(swap)
    prove goal.fits_facts(swapped)
  }
}
