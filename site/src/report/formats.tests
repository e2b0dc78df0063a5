import json { Json }
import ../algebra/operation { Operation }
import ../names { Names }
import ./report { Report }

// Multiplying signs gives a monoid whose identity comes last.
const signs = Names { all: ["-1", "0", "1"] }
fn sign_report() -> Report { Report(Operation.from(3, (a, b) => (a - 1) * (b - 1) + 1)) }

const pair = Names { all: ["x", "y"] }
fn left_wins() -> Report { Report(Operation.from(2, (a, _) => a)) }

data Loaded is Json {
  is_group: Bool,
  small_group_id: List<Int>?,
  elements: List<Text>,
  table: List<List<Int>>,
  laws: Map<Text, Bool>,
  identity: Int?,
  inverses: List<List<Int>>,
  orders: List<Int>,
  generated_by_each: List<List<Int>>,
  generators: List<Int>,
  center: List<Int>,
  substructures: List<List<Int>>,
}

test "the text has the whole report" {
  expect write(:text, sign_report(), signs) == """
    Commutative monoid of order 3
    It isn't a group: 0 has no inverse.

     · | -1  0  1
    ---+---------
    -1 |  1  0 -1
     0 |  0  0  0
     1 | -1  0  1

    Identity: 1
    Generated by: -1, 0
    Center: \{-1, 0, 1}

    Laws
      Associative? yes
      Identity? yes
      Inverses? no: 0 has no inverse
      Commutative? yes
      Latin rows? no: row 0 has no -1
      Latin columns? no: column 0 has no -1
      Idempotent? no: -1·-1 = 1
      Self-distributive? no: (-1·-1)·-1 = -1, but (-1·-1)·(-1·-1) = 1

    Elements
      -1: order 2, inverse -1, generates \{-1, 1}
      0: order 1, no inverse, generates \{0}
      1: order 1, inverse 1, generates \{1}

    5 closed subsets
      ⟨0⟩ = \{0}
      ⟨1⟩ = \{1}
      ⟨-1⟩ = \{-1, 1}
      ⟨0, 1⟩ = \{0, 1}
      ⟨-1, 0⟩ = \{-1, 0, 1}
    """
}

test "the JSON reads back, and counts from 0" {
  loaded = json.decode<Loaded>(write(:json, sign_report(), signs))
  expect not loaded.is_group and loaded.small_group_id is none and loaded.elements == signs.all
  expect loaded.laws.get("associative") == true and loaded.laws.get("inverses") == false
  expect loaded.identity == 2 and loaded.inverses == [[0], [], [2]] and loaded.orders == [2, 1, 1]
  expect loaded.generated_by_each == [[0, 2], [1], [2]]
  expect loaded.generators == [0, 1] and loaded.center == [0, 1, 2]
  expect loaded.substructures == [[1], [2], [0, 2], [1, 2], [0, 1, 2]]
  expect json.decode<Loaded>(write(:json, left_wins(), pair)).table == [[0, 0], [1, 1]]
}

test "Python has its own words" {
  lines = write(:python, left_wins(), pair).lines()
  expect lines.has(`  "identity": None,`) and lines.has(`  "is_group": False,`)
}

test "GAP counts from 1, and only makes a group of a group" {
  expect write(:gap, left_wins(), pair) == """
    # Band of order 2. An element is its position in names, from 1.
    names := ["x", "y"];;
    table := [
      [1, 1],
      [2, 2]
    ];;
    structure := MagmaByMultiplicationTable(table);;
    identity := fail;;
    inverses := [[], []];;
    orders := [1, 1];;
    substructures := [
      [1],
      [2],
      [1, 2]
    ];;
    """

  group = write(:gap, Report(Operation.from(2, (a, b) => a ^ b)), pair)
  expect group.contains(
    "GroupByMultiplicationTable(table);;\nidentity := 1;;\ninverses := [[1], [2]];;"
  )
}
