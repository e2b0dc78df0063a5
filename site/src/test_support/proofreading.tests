// Checks an explanation as a careful person would, by its words. It takes only the nesting from the
// argument itself, and each sentence has to follow from the products that were shown before it.
import ../algebra/laws { Law }
import ../algebra/operation { Element, Fact, elements }
import ../logic/argument { Case, Refutation, Split, Step }
import ../logic/choice { Choice }
import ../logic/symmetry { Swap }
import ../logic/theory { Theory }
import ../names { Names }
import ../notation { Notation }
import ../wording
import ./equations {
  Term, are_equal_by, blanks, comes_to, element, ends_of_chain, fact, pair, term,
}

const usual = Notation.plain(Names { all: names.usual })

// The words are written in `notation`, and always read in the usual one.
pub data Reader { theory: Theory, known: List<Fact>, notation: Notation = usual }

// For each element, the products that would make it the answer to some question.
type Options = List<List<Fact>>

pub fn Reader.read_steps(edit self, steps: [Step]) {
  for step in steps {
    claimed = fact(@notation.fact(step.fact))
    (rule, text) = (wording.rule(step), wording.working(@notation, step))
    if step.reason is :last_option(_, split) {
      options = @options_in(text.trim_suffix(" Every other option fails."))
      expect rule == "elimination"
        and @options_left(options, split) is [last]
        and options[last].has(claimed)
    } else {
      expect @shows(rule, text, claimed)
    }

    @known.push(claimed)
  }
}

fn Reader.shows(self, rule: Str, text: Str, claimed: Fact) -> Bool {
  (goal, product) = (pair(claimed.row, claimed.column), Term.single(claimed.product))
  match rule {
    "identity" => blanks(text, "The identity _ leaves _ as it is.") is some([e, a])
      and @is_identity(e)
      and [fact("{e}·{a} = {a}"), fact("{a}·{e} = {a}")].has(claimed)
    "idempotence" => @theory.requires(:idempotent) and goal == Term.times(product, product)
    "commutativity" => @joins(text, :commutative, goal, product)
    "associativity" => @joins(text, :associative, goal, product)
    "self-distributivity" => @joins(text, :distributive, goal, product)
    "cancellation" if blanks(text, "_. Now cancel _ on the right.") is some([chain, c]) =>
      @theory.requires(:latin_columns)
        and @joins(chain, :associative, :times(goal, term(c)), :times(product, term(c)))
    "cancellation" if blanks(text, "_. Now cancel _ on the left.") is some([chain, a]) =>
      @theory.requires(:latin_rows)
        and @joins(chain, :associative, :times(term(a), goal), :times(term(a), product))
    else => false
  }
}

fn Reader.joins(self, chain: Str, law: Law, from: Term, to: Term) -> Bool {
  @theory.requires(law) and ends_of_chain(chain, law, @known) == some((from, to))
}

fn Reader.is_identity(self, name: Str) -> Bool {
  @theory.requires(:identity) and element(name) == @theory.identity
}

// Reads a question, or the clause that says that it has no answer.
fn Reader.options_in(self, text: Str) -> Options {
  all = names.usual[..@theory.size]
  if either(text, "Some element has to go in _.", "nothing can go in _") is some([cell]) {
    return all.map(x => [fact("{cell} = {x}")])
  }

  if either(text, "Row _ needs _ somewhere.", "row _ has no place for _") is some([a, b]) {
    expect @theory.requires(:latin_rows)
    return all.map(x => [fact("{a}·{x} = {b}")])
  }

  if either(text, "Column _ needs _ somewhere.", "column _ has no place for _") is some([a, b]) {
    expect @theory.requires(:latin_columns)
    return all.map(x => [fact("{x}·{a} = {b}")])
  }

  some([a]) = either(text, "Some element has to be the inverse of _.", "_ can't have an inverse")
    else panic("that isn't a question")
  expect @theory.requires(:inverses)
  e = names.usual[@theory.identity]
  all.map(x => [fact("{a}·{x} = {e}"), fact("{x}·{a} = {e}")])
}

fn either(text: Str, pattern: Str, other: Str) -> List<Text>? {
  blanks(text, pattern) else blanks(text, other)
}

fn Reader.options_left(self, options: Options, split: Split) -> List<Element> {
  ruled_out = split.cases.flat_map(case => @read_case(options, split.choice, case))
  elements(@theory.size).filter(a => not ruled_out.has(a))
}

// The elements that aren't ruled out by some cases against them.
pub fn Reader.read_cases(self, split: Split) -> List<Element> {
  @options_left(@options_in(wording.question(@notation, split.choice)), split)
}

// Returns the options that the case rules out.
fn Reader.read_case(self, options: Options, choice: Choice, case: Case) -> List<Element> {
  (sentence, trade) =
    wording.case_summary(@notation, choice, case).cut_text(" The same happens if ")
  some([supposed, clause]) = blanks(sentence, "If _, then _.") else panic("that isn't a case")
  expect clause == wording.conflict(@notation, case.refutation)
  option: Element = if supposed.strip_prefix("it's ") is some(name) {
    element(name)
  } else {
    options.find_where(it => it == [fact(supposed)]) else panic("that isn't an option")
  }

  var covered: List<Element> = [option]
  if trade is some(words) {
    some([one, others]) = blanks(words, "_ trades places with _.") else panic("that isn't a trade")
    expect element(one) == option
    covered += names.words_in(others.replace(" or ", " ")).map(it => element(it))
  }

  // The argument is read once for each option, with the two names exchanged. Its own trades are
  // only read the first time, or the work would multiply at each level.
  is_first_time = @notation == usual
  for other in covered {
    if other != option and not is_first_time { break }
    swap = Swap { one: option, other }
    traded =
      elements(names.usual.size).map(a => names.usual[swap.element(element(@notation.of(a)))])
    notation = Notation.plain(Names { all: traded })
    Reader { ..self, known: @known + options[other], notation }.read_refutation(case.refutation)
  }

  covered
}

pub fn Reader.read_refutation(take self, refutation: Refutation) {
  @read_steps(refutation.steps)
  clause = wording.conflict(@notation, refutation)
  if refutation.conflict is :no_option(split) {
    expect @options_in(clause) == @options_in(wording.question(@notation, split.choice))
    expect @read_cases(split) == []
  } else {
    expect @is_absurd(clause)
  }
}

// Whether all that a clause says is known, and the laws don't allow it.
fn Reader.is_absurd(self, clause: Str) -> Bool {
  if blanks(clause, "_ _ has _ twice, at _ and _") is some([line, a, product, here, there]) {
    both = [fact("{here} = {product}"), fact("{there} = {product}")]
    is_in_line = if line == "row" {
      @theory.requires(:latin_rows) and both.all(it => it.row == element(a))
    } else {
      @theory.requires(:latin_columns) and both.all(it => it.column == element(a))
    }

    return is_in_line and here != there and both.all(it => @known.has(it))
  }

  if blanks(clause, "_ is both _ and _") is some([cell, x, y]) {
    return x != y and comes_to(cell, x, @known) and comes_to(cell, y, @known)
  }

  if blanks(clause, "_·_ = _, but _ is the identity") is some([a, b, x, e]) {
    is_changed = (a == e and b != x) or (b == e and a != x)
    return @is_identity(e) and is_changed and comes_to("{a}·{b}", x, @known)
  }

  if blanks(clause, "_ = _, but _ has to be its own square") is some([cell, x, a]) {
    return @theory.requires(:idempotent)
      and cell == "{a}·{a}"
      and x != a
      and comes_to(cell, x, @known)
  }

  blanks(clause, "_ = _, but _ = _") is some([left, x, right, y])
    and x != y
    and comes_to(left, x, @known)
    and comes_to(right, y, @known)
    and @theory.ticked.any(law => are_equal_by(law, term(left), term(right)))
}
