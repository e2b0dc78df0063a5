// Reads equations back from the words that a person sees, so that tests can check them. The
// elements have to have their usual names.
import ../algebra/laws { Law }
import ../algebra/operation { Element, Fact }
import ../names

// What stands for each _ in the pattern, if the text fits it.
pub fn blanks(text: Str, pattern: Str) -> List<Text>? {
  fixed = pattern.split_text("_")
  var rest = try (try text.strip_prefix(fixed[0])).strip_suffix(fixed[fixed.size - 1])
  var found = List<Text>()
  for words in fixed[1..fixed.size - 1] {
    (blank, after) = rest.cut_text(words)
    found.push(blank)
    rest = try after
  }

  found.push(rest)
  found
}

pub fn element(name: Str) -> Element {
  names.usual.find_where(it => it == name) else panic("that isn't an element's name")
}

pub type Term = single(Element) | times(Term, Term)

pub fn pair(a: Element, b: Element) -> Term { :times(:single(a), :single(b)) }

pub fn term(text: Str) -> Term {
  for pattern in ["(_)·(_)", "(_)·_", "_·(_)", "_·_"] {
    if blanks(text, pattern) is some([left, right]) { return :times(term(left), term(right)) }
  }

  :single(element(text))
}

pub fn fact(text: Str) -> Fact {
  some([a, b, product]) = blanks(text, "_·_ = _") else panic("that isn't a product")
  Fact(element(a), element(b), element(product))
}

// All that a term can become by looking up some of its products.
pub fn Term.forms(self, known: [Fact]) -> List<Term> {
  :times(left, right) = self else return [self]
  inner = left.forms(known).flat_map(a => right.forms(known).map(b => Term.times(a, b)))
  inner + inner.flat_map(it => it.products_in(known))
}

fn Term.products_in(self, known: [Fact]) -> List<Term> {
  :times(:single(a), :single(b)) = self else return []
  known.filter(it => it.row == a and it.column == b).map(it => Term.single(it.product))
}

pub fn comes_to(text: Str, name: Str, known: [Fact]) -> Bool {
  term(text).forms(known).has(:single(element(name)))
}

fn Term.rewritten(self, law: Law) -> Term? {
  match (law, self) {
    (:commutative, :times(x, y)) => :times(y, x)
    (:associative, :times(:times(x, y), z)) => :times(x, :times(y, z))
    (:distributive, :times(:times(x, y), z)) => :times(:times(x, z), :times(y, z))
    else => none
  }
}

pub fn are_equal_by(law: Law, one: Term, other: Term) -> Bool {
  one.rewritten(law) == other or other.rewritten(law) == one
}

// The two ends of a chain of equations, if each link in it looks up products or uses the law.
pub fn ends_of_chain(text: Str, law: Law, known: [Fact]) -> (Term, Term)? {
  terms = text.split_text(" = ").map(it => term(it))
  for at in 1..terms.size {
    (left, right) = (terms[at - 1], terms[at])
    is_looked_up = left.forms(known).has(right) or right.forms(known).has(left)
    if not (is_looked_up or are_equal_by(law, left, right)) { return none }
  }

  (terms[0], terms[terms.size - 1])
}

test "a chain is refused if it lacks a product or a law" {
  chain = "c·b = (a·b)·b = a·(b·b) = a·e = d"
  known = ["a·b = c", "b·b = e", "a·e = d"].map(it => fact(it))
  expect ends_of_chain(chain, :associative, known) == some((term("c·b"), term("d")))
  expect ends_of_chain(chain, :distributive, known) is none
  missing = known[each(0..3)]
  expect ends_of_chain(chain, :associative, known.filter(it => it != missing)) is none
}
