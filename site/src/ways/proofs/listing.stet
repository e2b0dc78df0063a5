part of listing

// What's true of a table is true of its renamings.
proof fn all_or_none_alike(found: Operation) {
  claim every op: Operation { are_same(op, found) == are_same(found, op) }
  claim every op: Operation {
    every other: Operation {
      if are_same(op, found) and are_same(found, other) { are_same(op, other) }
    }
  }

  claim every op: Operation {
    every other: Operation {
      if are_same(found, op) and are_same(op, other) { are_same(found, other) }
    }
  }

  claim every op: Operation {
    if are_same(op, found) {
      every law: Law { laws.obeys(op, law) == laws.obeys(found, law) }
    }
  }

  prove every op: Operation { are_same(op, found) == are_same(found, op) } by {
    same_both_ways(op, found)
  }

  prove every op: Operation {
    every other: Operation {
      if are_same(op, found) and are_same(found, other) { are_same(op, other) }
    }
  } by {
    same_in_turn(op, found, other)
  }

  prove every op: Operation {
    if are_same(op, found) {
      every law: Law { laws.obeys(op, law) == laws.obeys(found, law) }
    }
  } by {
    same_laws(op, found)
  }
}

proof fn filter_then_map(entries: [Entry], facts: [Fact]) {
  claim entries
      .filter(entry => facts.all(fact => entry.table.op.has(fact)))
      .map(entry => entry.table.op)
    == entries.map(entry => entry.table.op).filter(way => facts.all(fact => way.has(fact)))

  if not entries.is_empty() { filter_then_map(entries[..entries.size - 1], facts) }
}
