// Looks for a completion in a random place. A walk through all of them in order can spend all its
// time on large tables that are much alike, or that all obey a law which has to fail.
import random
import ../algebra/operation { Fact, Operation }
import ../logic/theory { Theory }
import ./cases { Search, any_depth }

pub data Sortie { found: Operation?, spent: Int }

pub fn scout(theory: Theory, given: [Fact], effort: Int, seed: Int) -> Sortie {
  var search = Search(theory, given, effort, seed: seed) catch _ {
    return Sortie { found: none, spent: effort }
  }

  found = wander(edit search, seed) catch _ { none }
  Sortie { found, spent: effort - search.effort + search.board.facts.size }
}

// Left to itself the search prefers products that are already common, so it's first given a few
// that are picked blindly.
fn wander(edit search: Search, seed: Int) -> Operation? {
  var rng = random.stream(seed, 1)
  size = search.board.theory.size
  for _ in 0..rng.below(2 * size) {
    fact = Fact(rng.below(size), rng.below(size), rng.below(size))
    if search.suppose([fact], 0) is not :refuted(_) { search.add_given([fact]) }
  }

  if search.suppose([], any_depth) is :finished(op) { op } else { none }
}
