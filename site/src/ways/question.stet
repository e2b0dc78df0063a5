// What a list of ways is asked for.
import ../algebra/laws { Law }
import ../algebra/operation { Fact, Operation }
import ../logic/theory { Theory, has_all, is_model }

pub data Question { theory: Theory, typed: List<Fact>, must_fail: List<Law> }
  where every fact in typed { fact.fits(theory.size) }

// The order in which cells were typed and laws were marked is dropped, so it can't affect the list.
pub fn Question.new(theory: Theory, typed: [Fact], marked: [Law]) -> Question {
  require typed.all(fact => fact.fits(theory.size))
  claim result.theory == theory
  claim every fact: Fact { result.typed.has(fact) == typed.has(fact) }
  claim every law: Law { result.must_fail.has(law) == marked.has(law) }

  Question {
    theory,
    typed: typed.sorted_by(fact => (fact.row, fact.column)),
    must_fail: Law.all.filter(law => marked.has(law)),
  }
}

// A way has the typed products, obeys the ticked laws and breaks each marked one.
pub spec fn Question.has_way(self, op: Operation) -> Bool {
  is_model(op, @theory)
    and has_all(op, @typed)
    and every law in @must_fail { not laws.obeys(op, law) }
}

// Whether this asks the same as an earlier question, apart from any products that were added.
pub fn Question.only_adds_to(self, earlier: Question) -> Bool {
  claim every op: Operation {
    if result and @has_way(op) { earlier.has_way(op) }
  }

  @theory == earlier.theory
    and @must_fail == earlier.must_fail
    and earlier.typed.all(fact => @typed.has(fact))
}
