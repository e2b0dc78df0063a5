// The subsets of a finished table that are closed under its operation. In a finite group, those
// are just its subgroups.
import ./laws
import ./operation { Element, Operation, elements }

pub spec fn is_closed(op: Operation, members: [Element]) -> Bool {
  every a in members {
    every b in members { members.has(op.times(a, b)) }
  }
}

pub spec fn is_smallest_closed(op: Operation, members: [Element], generators: [Element]) -> Bool {
  includes(members, generators) and is_closed(op, members) and every other: List<Element> {
    if includes(other, generators) and is_closed(op, other) { includes(other, members) }
  }
}

pub spec fn has_no_repeats(members: [Element]) -> Bool {
  every later in 0..members.size {
    every earlier in 0..later { members[earlier] != members[later] }
  }
}

pub fn includes(larger: [Element], smaller: [Element]) -> Bool { smaller.all(a => larger.has(a)) }

// The smallest closed subset that has these elements, in the table's order.
pub fn generated_by(op: Operation, generators: [Element]) -> List<Element> {
  require generators.all(a => a < op.size)
  claim is_smallest_closed(op, result, generators)
  claim has_no_repeats(result)

  var members = elements(op.size).filter(a => generators.has(a))
  loop {
    invariant includes(members, generators) and members.all(a => a < op.size)
    invariant every other: List<Element> {
      if includes(other, generators) and is_closed(op, other) { includes(other, members) }
    }

    new = missing_product(op, members) else return members
    members.insert(members.count(a => a < new), new)
  }
}

fn missing_product(op: Operation, members: [Element]) -> Element? {
  claim (result is none) == is_closed(op, members)
  claim if result is some(product) { not members.has(product) }
  claim if result is some(product) {
    any a in members {
      any b in members { op.times(a, b) == product }
    }
  }

  for a in members {
    for b in members {
      if not members.has(op.times(a, b)) { return op.times(a, b) }
    }
  }

  none
}

// `generators` is as short a list as will generate the members.
pub data Substructure { members: List<Element>, generators: List<Element> }

type Subset = u16

// Every closed subset but the empty one, smallest first. There can be 4,095 of them, in each of 200
// listed tables, so here a subset is a number with a bit for each member.
pub fn all_substructures(op: Operation) -> List<Substructure> {
  products = products_within_subsets(op)
  var found: List<Substructure> = [Substructure { members: [], generators: [] }]
  var subsets: List<Subset> = [0], is_seen = List.filled(products.size, false)

  // Each is extended in the order it was found, so a subset is first reached by its fewest
  // generators.
  var next = 0
  while next < found.size {
    for a in 0..op.size {
      var subset = subsets[next] | (Subset(1) << a)
      while (products[subset] & ~subset) != 0 { subset |= products[subset] }
      if is_seen[subset] { continue }
      is_seen[subset] = true
      subsets.push(subset)
      members = elements(op.size).filter(b => is_in(subset, b))
      found.push(Substructure { members, generators: found[next].generators + [a] })
    }

    next += 1
  }

  found[1..].sorted_by(it => it.members.size)
}

// For each subset, the set of its members' products.
fn products_within_subsets(op: Operation) -> List<Subset> {
  var products: List<Subset> = [0]
  for a in 0..op.size {
    for earlier in 0..products.size {
      var found = products[earlier] | (Subset(1) << op.times(a, a))
      for b in 0..a {
        if is_in(Subset(earlier), b) {
          found |= (Subset(1) << op.times(a, b)) | (Subset(1) << op.times(b, a))
        }
      }

      products.push(found)
    }
  }

  products
}

fn is_in(subset: Subset, a: Element) -> Bool { ((subset >> a) & 1) == 1 }

// Whether a subgroup's left and right cosets are the same.
pub fn is_normal(op: Operation, members: [Element]) -> Bool {
  elements(op.size)
    .all(g => includes(members.map(h => op.times(g, h)), members.map(h => op.times(h, g))))
}

// The elements that commute and associate with everything. There may be none.
pub spec fn is_center(op: Operation, members: [Element]) -> Bool {
  every z: Element {
    members.has(z)
      == (z < op.size and every x in 0..op.size {
        every y in 0..op.size {
          op.times(z, x) == op.times(x, z)
            and op.times(op.times(z, x), y) == op.times(z, op.times(x, y))
            and op.times(op.times(x, z), y) == op.times(x, op.times(z, y))
            and op.times(op.times(x, y), z) == op.times(x, op.times(y, z))
        }
      })
  }
}

pub fn center(op: Operation) -> List<Element> {
  claim is_center(op, result)

  // Where grouping never matters, as in a group, it's enough to commute.
  claim if laws.is_associative(op) {
    every z in 0..op.size {
      result.has(z) == every x in 0..op.size { op.times(z, x) == op.times(x, z) }
    }
  }

  elements(op.size).filter(z => is_central(op, z))
}

fn is_central(op: Operation, z: Element) -> Bool {
  for x in 0..op.size {
    if op.times(z, x) != op.times(x, z) { return false }
    for y in 0..op.size {
      if not (associates(op, z, x, y) and associates(op, x, z, y) and associates(op, x, y, z)) {
        return false
      }
    }
  }

  true
}

fn associates(op: Operation, a: Element, b: Element, c: Element) -> Bool {
  op.times(op.times(a, b), c) == op.times(a, op.times(b, c))
}
