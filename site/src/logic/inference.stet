// One use of a law, which gets a new product from a few that are known.
import ../algebra/laws
import ../algebra/operation { Element, Fact, Operation }
import ./theory { Theory, has_all, is_model, obeys_required }

// The four products in (a·b)·c = a·(b·c), where both sides come to `abc`.
pub data Triple { a: Element, b: Element, c: Element, ab: Element, bc: Element, abc: Element }

pub fn Triple.first_pair(self) -> Fact { Fact(@a, @b, @ab) }
pub fn Triple.second_pair(self) -> Fact { Fact(@b, @c, @bc) }
pub fn Triple.left_side(self) -> Fact { Fact(@ab, @c, @abc) }
pub fn Triple.right_side(self) -> Fact { Fact(@a, @bc, @abc) }

// The five products in (a·b)·c = (a·c)·(b·c), where both sides come to `abc`.
pub data Spread {
  a: Element,
  b: Element,
  c: Element,
  ab: Element,
  ac: Element,
  bc: Element,
  abc: Element,
}

pub fn Spread.left_side(self) -> Fact { Fact(@ab, @c, @abc) }
pub fn Spread.right_side(self) -> Fact { Fact(@ac, @bc, @abc) }

fn Spread.pairs_and(self, side: Fact) -> List<Fact> {
  [Fact(@a, @b, @ab), Fact(@a, @c, @ac), Fact(@b, @c, @bc), side]
}

// A case that holds a triple or a spread is named for the product that it finds.
pub type Inference =
  | left_identity(identity: Element, element: Element)
  | right_identity(identity: Element, element: Element)
  | idempotent(Element)
  | mirror(Fact)
  | left_side(Triple)
  | right_side(Triple)
  | first_pair(Triple)
  | second_pair(Triple)
  | left_of_spread(Spread)
  | right_of_spread(Spread)

pub fn Inference.premises(self) -> List<Fact> {
  match self {
    :left_identity(_, _) | :right_identity(_, _) | :idempotent(_) => []
    :mirror(fact) => [fact]
    :left_side(it) => [it.first_pair(), it.second_pair(), it.right_side()]
    :right_side(it) => [it.second_pair(), it.first_pair(), it.left_side()]
    :first_pair(it) => [it.second_pair(), it.right_side(), it.left_side()]
    :second_pair(it) => [it.first_pair(), it.left_side(), it.right_side()]
    :left_of_spread(it) => it.pairs_and(it.right_side())
    :right_of_spread(it) => it.pairs_and(it.left_side())
  }
}

pub fn Inference.conclusion(self) -> Fact {
  match self {
    :left_identity(e, a) => Fact(e, a, a)
    :right_identity(e, a) => Fact(a, e, a)
    :idempotent(a) => Fact(a, a, a)
    :mirror(fact) => Fact(fact.column, fact.row, fact.product)
    :left_side(it) => it.left_side()
    :right_side(it) => it.right_side()
    :first_pair(it) => it.first_pair()
    :second_pair(it) => it.second_pair()
    :left_of_spread(it) => it.left_side()
    :right_of_spread(it) => it.right_side()
  }
}

pub fn Inference.is_allowed(self, theory: Theory) -> Bool {
  has_its_laws = match self {
    :left_identity(e, _) | :right_identity(e, _) =>
      theory.requires(:identity) and e == theory.identity
    :idempotent(_) => theory.requires(:idempotent)
    :mirror(_) => theory.requires(:commutative)
    :left_side(_) | :right_side(_) => theory.requires(:associative)
    :first_pair(_) => theory.requires(:associative) and theory.requires(:latin_columns)
    :second_pair(_) => theory.requires(:associative) and theory.requires(:latin_rows)
    :left_of_spread(_) | :right_of_spread(_) => theory.requires(:distributive)
  }

  has_its_laws and @conclusion().fits(theory.size)
}

pub proof fn inference_is_sound(op: Operation, theory: Theory, inference: Inference) {
  require is_model(op, theory)
    and inference.is_allowed(theory)
    and has_all(op, inference.premises())
  claim op.has(inference.conclusion())

  prove every law: laws.Law {
    if theory.requires(law) { laws.obeys(op, law) }
  } by {
    obeys_required(op, theory, law)
  }

  if inference is :first_pair(it) { prove laws.is_once_in_column(op, it.c, it.abc) }
  if inference is :second_pair(it) { prove laws.is_once_in_row(op, it.a, it.abc) }
}
