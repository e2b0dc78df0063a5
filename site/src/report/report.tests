import random
import ../algebra/laws { Law }
import ../algebra/operation { Operation, TableSize, elements }
import ../names { Names }
import ../test_support/drawn
import ../test_support/equations { are_equal_by, blanks, comes_to, element, fact, term }

const digits = Notation.plain(Names { all: List.filled_by(12, i => "{i}") })

test "multiplication modulo 10 is a monoid, in which only the units have inverses" {
  report = Report(Operation.from(10, (a, b) => a * b % 10))
  expect report.title() == "Commutative monoid of order 10" and report.identity == 1
  expect report.verdict(digits) == "It isn't a group: 0 has no inverse."
  expect report.profiles.map(it => digits.list(it.inverses))
    == ["", "1", "", "7", "", "", "", "3", "", "9"]
  expect report.profiles.map(it => it.order()) == [1, 1, 4, 4, 2, 1, 1, 4, 4, 2]
  expect report.objection(digits, :latin_rows) == "row 0 has 0 in 10 places"
}

test "a group's verdict counts what was checked" {
  report = Report(Operation.from(12, (a, b) => (a + b) % 12))
  expect report.verdict(digits)
    == "It's a group: 1,728 triples, the identity and 12 inverses were all checked."
  expect report.small_group_id() == "SmallGroup(12, 2)" and report.generators() == [1]
  expect report.substructures_title() == "6 subgroups"
}

test "a semigroup's verdict shows why each element isn't the identity" {
  expect Report(Operation.from(2, (a, _) => a)).verdict(digits)
    == "It isn't a group: no element is an identity, since 0·1 = 0, 1·0 = 1."
}

test "each broken law is shown by its elements" {
  rows = [[1, 2, 2], [0, 0, 1], [0, 1, 1]]
  report = Report(Operation.from(3, (a, b) => rows[a][b]))
  expect Law.all.filter_map(law => report.objection(digits, law)) == [
    "(0·0)·0 = 0, but 0·(0·0) = 2",
    "no element is an identity, since 0·0 = 1, 0·1 = 2, 0·2 = 2",
    "no element is an identity, since 0·0 = 1, 0·1 = 2, 0·2 = 2",
    "0·1 = 2, but 1·0 = 0",
    "row 0 has no 0",
    "column 0 has 0 in 2 places",
    "0·0 = 1",
    "(0·0)·1 = 0, but (0·1)·(0·1) = 1",
  ]
}

// Whether the words are true of the table, and are enough to break the law.
fn is_sound(text: Str, op: Operation, law: Law) -> Bool {
  if text.strip_prefix("no element is an identity, since ") is some(list) {
    shown = list.split_text(", ").map(it => fact(it))
    return (law is :identity | :inverses)
      and shown.all(it => op.has(it))
      and elements(op.size).all(
        e => shown.any(
          it => (it.row == e and it.product != it.column)
            or (it.column == e and it.product != it.row)
        )
      )
  }

  known = operation.cells(op.size).map(cell => op.fact_at(cell))
  match law {
    :associative | :commutative | :distributive => blanks(text, "_ = _, but _ = _")
        is some([left, x, right, y])
      and are_equal_by(law, term(left), term(right))
      and x != y
      and comes_to(left, x, known)
      and comes_to(right, y, known)
    :identity => false
    :inverses => blanks(text, "_ has no inverse") is some([a])
      and Report(op).profiles[element(a)].inverses.is_empty()
    :latin_rows =>
      blanks(text, "row _ has _") is some([a, what]) and is_miscount(what, op.row(element(a)))
    :latin_columns =>
      blanks(text, "column _ has _") is some([a, what]) and is_miscount(what, op.column(element(a)))
    :idempotent =>
      blanks(text, "_·_ = _") is some([a, b, x]) and a == b and x != a and op.has(fact(text))
  }
}

fn is_miscount(text: Str, line: [Element]) -> Bool {
  if text.strip_prefix("no ") is some(a) { return not line.has(element(a)) }
  blanks(text, "_ in _ places") is some([a, times])
    and times != "1"
    and times == "{line.count(it => it == element(a))}"
}

test "each objection to a drawn table is true as it's worded" (seed: u64, size: TableSize) {
  set_time_limit(120s)
  var rng = random.new(seed)
  report = Report(drawn.table(edit rng, size))
  for law in Law.all {
    text = report.objection(Notation.plain(Names { all: names.usual }), law) else continue
    expect is_sound(text, report.op, law)
  }
}
