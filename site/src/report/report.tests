import ../algebra/laws { Law }
import ../algebra/operation { Operation }
import ../names { Names }

const digits = Names { all: List.filled_by(12, i => "{i}") }

test "multiplication modulo 10 is a monoid, in which only the units have inverses" {
  report = Report(Operation.from(10, (a, b) => a * b % 10))
  expect report.title() == "Commutative monoid of order 10" and report.identity == 1
  expect report.verdict(digits) == "It isn't a group: 0 has no inverse."
  expect report.profiles.map(it => digits.list(it.inverses))
    == ["", "1", "", "7", "", "", "", "3", "", "9"]
  expect report.profiles.map(it => it.order()) == [1, 1, 4, 4, 2, 1, 1, 4, 4, 2]
  expect report.objection(digits, :latin_rows) == "row 0 has 0 in 10 places"
}

test "a group's verdict counts what was checked" {
  report = Report(Operation.from(12, (a, b) => (a + b) % 12))
  expect report.verdict(digits)
    == "It's a group: 1,728 triples, the identity and 12 inverses were all checked."
  expect report.small_group_id() == "SmallGroup(12, 2)" and report.generators() == [1]
  expect report.substructures_title() == "6 subgroups"
}

test "a semigroup's verdict shows why each element isn't the identity" {
  expect Report(Operation.from(2, (a, _) => a)).verdict(digits)
    == "It isn't a group: no element is an identity, since 0·1 = 0, 1·0 = 1."
}

test "each broken law is shown by its elements" {
  rows = [[1, 2, 2], [0, 0, 1], [0, 1, 1]]
  report = Report(Operation.from(3, (a, b) => rows[a][b]))
  expect Law.all.filter_map(law => report.objection(digits, law)) == [
    "(0·0)·0 = 0, but 0·(0·0) = 2",
    "no element is an identity, since 0·0 = 1, 0·1 = 2, 0·2 = 2",
    "no element is an identity, since 0·0 = 1, 0·1 = 2, 0·2 = 2",
    "0·1 = 2, but 1·0 = 0",
    "row 0 has no 0",
    "column 0 has 0 in 2 places",
    "0·0 = 1",
    "(0·0)·1 = 0, but (0·1)·(0·1) = 1",
  ]
}
