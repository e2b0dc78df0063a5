// A search by cases. It ends with a finished table, with an argument that there's none, or
// unsettled if it reaches its limits first.
import random
import ../algebra/operation { Element, Fact, Operation }
import ../logic/argument { Case, Refutation, Split, Step }
import ../logic/choice { Choice }
import ../logic/symmetry { Swap }
import ../logic/theory { Theory }
import ./board { Board, Mark }
import ./choices
import ./consequences

pub type Outcome = finished(Operation) | refuted(Refutation) | unsettled

// Every case fills a cell, so no argument nests deeper than this.
pub const any_depth = operation.max_size * operation.max_size

// `effort` is roughly how many more products may be tried. It isn't a time, so the same table
// always gets the same answer.
pub type Search { pub readonly board: Board, pub effort: Int, rng: random.Rng }

pub fn Search.new(theory: Theory, given: [Fact], effort: Int, seed: Int = 0) -> Search
    fails Refutation {
  var search = Search { board: Board(theory), effort, rng: random.new(seed) }
  search.add_given(given) catch refutation { fail refutation.after(search.board.steps) }
  search
}

// A search whose board has nothing on it yet, not even what the laws give.
pub fn Search.blank(theory: Theory) -> Search {
  Search { board: Board(theory), effort: 0, rng: random.new(0) }
}

pub fn Search.add_given(edit self, given: [Fact]) -> ignorable Choice? fails Refutation {
  for fact in given { @board.suppose(fact) }
  consequences.add_axioms(edit @board)
  @fill_in()
}

// Goes back to a mark, and on from there with other products. They include all that it had then.
pub fn Search.resume(edit self, mark: Mark, given: [Fact]) -> Choice? fails Refutation {
  _ = @board.rewind(mark)
  @effort -= 1
  choice = @add_given(given) catch refutation {
    @effort -= @board.steps_since(mark).size
    fail refutation.after(@board.rewind(mark))
  }

  @effort -= @board.steps_since(mark).size
  choice
}

// Adds all that follows without supposing anything, and returns the best question to ask next.
pub fn Search.fill_in(edit self) -> Choice? fails Refutation {
  loop {
    consequences.draw(edit @board)
    choices.Narrowest { choice, options } = try choices.narrowest(@board)
    if options > 1 { return choice }

    split = @clashing_cases(choice)
    last = @options_left(split).first() else fail @without_options(split)
    @take_last_option(split, last)
  }
}

pub fn Search.take_last_option(edit self, split: Split, last: Element) fails Refutation {
  premises = @premises_of(split)
  for fact in split.choice.facts(last) {
    @board.conclude(Step { fact, premises, reason: :last_option(last, split) })
  }
}

// Sees where some products lead, splitting into cases up to `depth` deep, and then takes them back.
pub fn Search.suppose(edit self, facts: [Fact], depth: Int) -> Outcome {
  if @effort <= 0 { return :unsettled }
  @effort -= 1
  (mark, known) = (@board.mark(), @board.facts.size)
  outcome = @explore(facts, depth) catch refutation { Outcome.refuted(refutation) }
  @effort -= @board.facts.size - known
  steps = @board.rewind(mark)
  match take outcome {
    :refuted(refutation) => :refuted(refutation.after(steps))
    other => other
  }
}

fn Search.explore(edit self, facts: [Fact], depth: Int) -> Outcome fails Refutation {
  for fact in facts { @board.suppose(fact) }
  choice = @fill_in() else return :finished(@board.finished() else panic("a cell was missed"))
  if depth == 0 { return :unsettled }

  var split = @clashing_cases(choice)
  @rule_out(edit split, @options_left(split), depth - 1) else :refuted(@without_options(split))
}

// Adds a case against each option, and returns none if that worked. Otherwise it returns what
// stopped it, which is a refutation only if that doesn't depend on the option at all.
pub fn Search.rule_out(
  edit self,
  edit split: Split,
  take options: List<Element>,
  depth: Int,
) -> Outcome? {
  for option in @in_promising_order(split.choice, options) {
    if @add_as_twin(edit split, option) { continue }
    match take @suppose(split.choice.facts(option), depth) {
      :refuted(refutation) => {
        if refutation.premises.all(fact => @board.has(fact)) { return :refuted(refutation) }
        split.cases.push(Case { option, twins: [], refutation })
      }
      other => return other
    }
  }

  none
}

// A product that's already common is the least likely to break a law, unless the lines are Latin.
fn Search.in_promising_order(
  edit self,
  choice: Choice,
  take options: List<Element>,
) -> List<Element> {
  @rng.shuffle(edit options)
  if not (@board.has_latin_rows or @board.has_latin_columns) and choice is :product(_) {
    options.sort_by(option => -@board.facts.count(fact => fact.product == option))
  }

  options
}

fn Search.add_as_twin(self, edit split: Split, option: Element) -> Bool {
  supposed = split.choice.facts(option)
  for edit case in split.cases {
    swap = Swap { one: case.option, other: option }
    if not swap.is_allowed(@board.theory) { continue }
    if case.refutation.premises.all(
      fact => @board.has(swap.fact(fact)) or supposed.has(swap.fact(fact))
    ) {
      case.twins.push(option)
      return true
    }
  }

  false
}

// Starts a split with the options that clash with the board at once.
pub fn Search.clashing_cases(self, choice: Choice) -> Split {
  var cases = List<Case>()
  for option in 0..@board.theory.size {
    for fact in choice.facts(option) {
      other = @board.clashing(fact) else continue
      cases.push(Case { option, twins: [], refutation: Refutation.by_clash(fact, other) })
      break
    }
  }

  Split { choice, cases }
}

pub fn Search.options_left(self, split: Split) -> List<Element> {
  operation.elements(@board.theory.size)
    .filter(option => not split.cases.any(case => case.covers(option)))
}

fn Search.without_options(self, take split: Split) -> Refutation {
  Refutation { premises: @premises_of(split), steps: [], conflict: :no_option(split) }
}

// The products on the board that a split's cases rely on.
fn Search.premises_of(self, split: Split) -> List<Fact> {
  var premises = List<Fact>()
  for case in split.cases {
    for other in [case.option] + case.twins {
      for premise in case.refutation.premises {
        fact = Swap { one: case.option, other }.fact(premise)
        if @board.has(fact) and not premises.has(fact) { premises.push(fact) }
      }
    }
  }

  premises
}
