// What there is to say about a finished table. The page and every export read it from here.
import ../algebra/checks { Counterexample }
import ../algebra/kinds { Kind }
import ../algebra/laws { Law }
import ../algebra/operation { Element, Operation }
import ../algebra/small_groups { SmallGroup }
import ../algebra/substructures { Substructure }
import ../notation { Notation }

pub data Profile { element: Element, inverses: List<Element>, generates: List<Element> }

// In a group this is the least power that gives the identity, and it makes sense in any other
// table.
pub fn Profile.order(self) -> Int { @generates.size }

pub spec fn is_profile_of(op: Operation, a: Element, profile: Profile) -> Bool {
  profile.element == a
    and substructures.is_smallest_closed(op, profile.generates, [a])
    and substructures.has_no_repeats(profile.generates)
    and profile.order() == profile.generates.size
    and every b: Element {
      profile.inverses.has(b)
        == (b < op.size
          and op.times(a, b) == op.times(b, a)
          and laws.is_identity(op, op.times(a, b)))
    }
}

fn profile_of(op: Operation, element: Element) -> Profile {
  require element < op.size
  claim is_profile_of(op, element, result)

  Profile {
    element,
    inverses: if checks.identity_of(op) is some(e) {
      checks.inverses_of(op, element, e)
    } else {
      []
    },
    generates: substructures.generated_by(op, [element]),
  }
}

pub type Report {
  pub readonly op: Operation,
  pub readonly kind: Kind,
  pub readonly group: SmallGroup?,
  pub readonly identity: Element?,
  pub readonly center: List<Element>,
  pub readonly profiles: List<Profile>,
  pub readonly substructures: List<Substructure>,
}
  claim @kind.is_group() == laws.is_group(@op)
  claim kinds.is_best_kind(@op, @kind)
  claim (@group is not none) == laws.is_group(@op)

pub fn Report.new(op: Operation) -> Report {
  claim result.op == op and result.profiles.size == op.size
  claim every e: Element { (result.identity == e) == laws.is_identity(op, e) }
  claim every a in 0..op.size { is_profile_of(op, a, result.profiles[a]) }
  claim substructures.is_center(op, result.center)

  Report {
    op,
    kind: kinds.kind_of(op),
    group: small_groups.identify(op),
    identity: checks.identity_of(op),
    center: substructures.center(op),
    profiles: operation.elements(op.size).map(a => profile_of(op, a)),
    substructures: substructures.all_substructures(op),
  }
}

pub fn Report.title(self) -> Text {
  claim if not laws.is_group(@op) { result == "{@kind.title} of order {@op.size}" }

  title_from(@op.size, @kind, @group)
}

// The title that a table's report would have. A whole report is too slow to make for a list.
pub fn title_of(op: Operation) -> Text {
  title_from(op.size, kinds.kind_of(op), small_groups.identify(op))
}

fn title_from(size: Int, kind: Kind, group: SmallGroup?) -> Text {
  group?.name else "{kind.title} of order {size}"
}

// Says what was checked to call it a group, or else why it isn't one.
pub fn Report.verdict(self, notation: Notation) -> Text {
  claim result.starts_with("It's a group: ") == laws.is_group(@op)
  claim result.starts_with("It isn't a group: ") == not laws.is_group(@op)

  if not @kind.is_group() {
    // Where there's no identity, that's the objection to inverses.
    reason = @objection(notation, :associative) else @objection(notation, :inverses) else never
    return "It isn't a group: {reason}."
  }

  triples = @op.size.pow(3).with_noun("triple", "triples")
  inverses = @op.size.with_noun("inverse", "inverses")
  "It's a group: {triples}, the identity and {inverses} were all checked."
}

// It doesn't say "none", since that can be an element's name.
pub fn Report.identity_in_words(self, notation: Notation) -> Text {
  if @identity is some(e) { notation.of(e) } else { "no identity" }
}

pub fn Report.small_group_id(self) -> Text? {
  claim (result is not none) == laws.is_group(@op)

  (try @group).id(@op.size)
}

// The whole table is its own largest substructure.
pub fn Report.generators(self) -> List<Element> {
  @substructures[@substructures.size - 1].generators
}

pub fn Report.substructures_title(self) -> Text {
  count = @substructures.size
  if @kind.is_group() {
    count.with_noun("subgroup", "subgroups")
  } else {
    count.with_noun("closed subset", "closed subsets")
  }
}

pub fn Report.is_normal(self, members: [Element]) -> Bool {
  @kind.is_group() and substructures.is_normal(@op, members)
}

// Shows how the table breaks a law, or returns none if it obeys it.
pub fn Report.objection(self, notation: Notation, law: Law) -> Text? {
  claim (result is none) == laws.obeys(@op, law)

  objection_to(@op, notation, law)
}

pub fn objection_to(op: Operation, notation: Notation, law: Law) -> Text? {
  claim (result is none) == laws.obeys(op, law)

  describe(notation, op, try checks.counterexample(op, law))
}

fn describe(notation: Notation, op: Operation, found: Counterexample) -> Text {
  match found {
    :not_associative(a, b, c) =>
      notation.unequal_groupings(a, b, c, op.times(op.times(a, b), c), op.times(a, op.times(b, c)))
    :no_identity(changed) => {
      proofs = operation.elements(op.size).map(e => change_by(notation, op, e, changed[e]))
      "no element is an identity, since {proofs.join(", ")}"
    }
    :no_inverse(a, _) => "{notation.of(a)} has no inverse"
    :not_commutative(a, b) => "{equation(notation, op, a, b)}, but {equation(notation, op, b, a)}"
    :not_once_in_row(a, b) => "row {notation.of(a)} {occurrences(notation, op.row(a), b)}"
    :not_once_in_column(a, b) => "column {notation.of(a)} {occurrences(notation, op.column(a), b)}"
    :not_idempotent(a) => equation(notation, op, a, a)
    :not_distributive(a, b, c) => {
      left = notation.of(op.times(op.times(a, b), c))
      right = notation.of(op.times(op.times(a, c), op.times(b, c)))
      "{notation.grouped_left(a, b, c)} = {left}, but {notation.distributed(a, b, c)} = {right}"
    }
  }
}

fn equation(notation: Notation, op: Operation, a: Element, b: Element) -> Text {
  "{notation.pair(a, b)} = {notation.of(op.times(a, b))}"
}

fn change_by(notation: Notation, op: Operation, e: Element, a: Element) -> Text {
  if op.times(e, a) != a { equation(notation, op, e, a) } else { equation(notation, op, a, e) }
}

fn occurrences(notation: Notation, line: [Element], a: Element) -> Text {
  count = line.count(other => other == a)
  if count == 0 { "has no {notation.of(a)}" } else { "has {notation.of(a)} in {count} places" }
}
