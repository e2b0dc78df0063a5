// Reads each export back on drawn tables, and compares it with answers that are worked out plainly
// from the table.
import json { Json }
import random
import ../algebra/laws { Law }
import ../algebra/operation { Operation, TableSize }
import ../logic/symmetry { Swap }
import ../logic/theory { Theory }
import ../names { Names }
import ../test_support/brute_force
import ../test_support/drawn
import ../test_support/equations { blanks }
import ../test_support/samples { metacyclic, odd_names_to_export, table_of }
import ./formats { write }
import ./report { Report }

data Answers is Json {
  is_group: Bool,
  table: List<List<Int>>,
  laws: Map<Text, Bool>,
  identity: Int?,
  inverses: List<List<Int>>,
  orders: List<Int>,
  generated_by_each: List<List<Int>>,
  center: List<Int>,
  substructures: List<List<Int>>,
}

fn worked_out(op: Operation) -> Answers {
  all: List<Int> = List.filled_by(op.size, a => a)
  table = all.map(a => all.map(b => Int(op.products[a][b])))
  identity = all.first_where(e => all.all(a => table[e][a] == a and table[a][e] == a))
  facts = operation.cells(op.size).map(cell => op.fact_at(cell))
  laws = Map.of(Law.all, law => {
    theory = Theory { size: op.size, ticked: [law], identity: identity else 0 }
    (Text(law.name), brute_force.can_finish(theory, facts))
  })

  subsets = List.filled_by(2.pow(op.size) - 1, bits => all.filter(a => ((bits + 1) >> a) % 2 == 1))
  closed = subsets.filter(set => set.all(a => set.all(b => set.has(table[a][b]))))
  generated = all.map(a => smallest_with(closed, [a]))

  // These are in some triple whose grouping matters.
  var misfits = Set<Int>()
  for a in all {
    for b in all {
      for c in all {
        if table[table[a][b]][c] != table[a][table[b][c]] {
          for member in [a, b, c] { misfits.add(member) }
        }
      }
    }
  }

  Answers {
    is_group: laws.get("associative") == true and laws.get("inverses") == true,
    table,
    laws,
    identity,
    inverses: all.map(a => all.filter(b => identity == table[a][b] and identity == table[b][a])),
    orders: generated.map(set => set.size),
    generated_by_each: generated,
    center: all.filter(a => all.all(b => table[a][b] == table[b][a]) and not misfits.has(a)),
    substructures: closed.sorted(),
  }
}

fn smallest_with(sets: [List<Int>], members: [Int]) -> List<Int> {
  sets.filter(set => members.all(a => set.has(a))).min_by(set => set.size) else never
}

fn Answers.is_normal(self, set: [Int]) -> Bool {
  @is_group
    and List
      .filled_by(@table.size, g => g)
      .all(g => set.all(h => set.has(@table[@table[g][h]][@inverses[g][0]])))
}

fn expect_json(text: Str, right: Answers, labels: Names, report: Report) {
  var loaded = json.decode<Answers>(text)
  loaded.substructures.sort()
  expect loaded == right

  whole = json.parse(text)
  expect whole.at("elements").decode<List<Text>>() == labels.all
  expect whole.at("name").text() == report.title()
  id = whole.at("small_group_id").decode<(Int, Int)?>()
  expect id.map(it => "SmallGroup({it.0}, {it.1})") == report.small_group_id()
  generators = whole.at("generators").decode<List<Int>>()
  expect smallest_with(right.substructures, generators).size == right.table.size
}

fn between(text: Str, start: Str, end: Str) -> Text {
  (text.cut_text(start).1 else panic("a part of the export is missing")).cut_text(end).0
}

// GAP writes its lists as JSON does.
fn assigned(text: Str, name: Str) -> Text { between(text, "\n{name} := ", ";;") }

fn counted_from_zero(text: Str) -> List<List<Int>> {
  json.decode<List<List<Int>>>(text).map(list => list.map(a => a - 1))
}

fn expect_gap(text: Str, right: Answers, labels: Names) {
  expect json.decode<List<Text>>(assigned(text, "names")) == labels.all
  expect counted_from_zero(assigned(text, "table")) == right.table
  expect assigned(text, "structure").starts_with("Group") == right.is_group
  expect assigned(text, "identity").to_int().map(e => e - 1) == right.identity
  expect counted_from_zero(assigned(text, "inverses")) == right.inverses
  expect json.decode<List<Int>>(assigned(text, "orders")) == right.orders
  expect counted_from_zero(assigned(text, "substructures")).sorted() == right.substructures
}

fn positions(labels: Names, text: Str) -> List<Int> {
  names.words_in(text.replace(" or ", " "))
    .map(name => Int(labels.find(name) else panic("that isn't a name")))
}

fn expect_text(text: Str, right: Answers, labels: Names) {
  [heading, grid, summary, laws, profiles, subsets] =
    text.split_text("\n\n") else panic("a section is missing")
  expect heading.contains("\nIt's a group: ") == right.is_group
  expect names.words_in(grid.lines()[0]) == ["·", "|"] + labels.all
  rows = grid.lines()[2..].map(line => positions(labels, line.replace("|", "")))
  expect rows == List.filled_by(right.table.size, a => [a] + right.table[a])

  some([identity, generators, center]) = blanks(
    summary,
    "Identity: _\nGenerated by: _\nCenter: \{_}",
  ) else panic("that isn't the summary")
  expect labels.find(identity).map(e => Int(e)) == right.identity
    and positions(labels, center) == right.center
  expect smallest_with(right.substructures, positions(labels, generators)).size == right.table.size
  for law in Law.all {
    expect right.laws.get(law.name) == laws.lines().has("  {law.title}? yes")
  }

  for a, name in labels.all {
    some([order, inverses, set]) = blanks(
      profiles.lines()[a + 1],
      "  {name}: order _, _, generates \{_}",
    ) else panic("that isn't a profile")
    expect order.to_int() == right.orders[a]
      and positions(labels, set) == right.generated_by_each[a]
    expect positions(labels, inverses.trim_prefix("no ").trim_prefix("inverse"))
      == right.inverses[a]
  }

  expect subsets.lines()[0].contains("subgroup") == right.is_group
  var listed = List<List<Int>>()
  for line in subsets.lines()[1..] {
    set = positions(labels, between(line, "\{", "}"))
    expect smallest_with(right.substructures, positions(labels, between(line, "⟨", "⟩"))) == set
    expect line.ends_with(", normal") == right.is_normal(set)
    listed.push(set)
  }

  expect listed.sorted() == right.substructures
}

fn expect_exports(op: Operation) {
  (report, right, labels) =
    (Report(op), worked_out(op), Names { all: odd_names_to_export[..op.size] })
  expect_json(write(:json, report, labels), right, labels, report)
  expect_gap(write(:gap, report, labels), right, labels)
  expect_text(write(:text, report, labels), right, labels)

  python =
    write(:python, report, labels).cut_text("\nstructure = ").1 else panic("nothing is assigned")
  expect not [": true", ": false", ": null"].any(word => python.contains(word))
  as_json =
    python.replace(": True", ": true").replace(": False", ": false").replace(": None", ": null")
  expect_json(as_json, right, labels, report)
}

test "every export of a drawn table reads back" (seed: u64, size: TableSize) {
  set_time_limit(120s)
  var rng = random.new(seed)
  expect_exports(drawn.table(edit rng, size))
}

// Few drawn tables have an element that commutes with everything but doesn't associate.
test "so does that of one that's mirrored in its diagonal" (seed: u64, size: TableSize) {
  set_time_limit(120s)
  var rng = random.new(seed)
  op = drawn.table(edit rng, size)
  expect_exports(Operation.from(size, (a, b) => op.times(min(a, b), max(a, b))))
}

test "so does that of each group that isn't commutative, with its identity moved" {
  set_time_limit(120s)
  group = each(
    metacyclic(3, 2, twist: 2),
    metacyclic(4, 2, twist: 3),
    table_of(:quaternions),
    metacyclic(5, 2, twist: 4),
    metacyclic(6, 2, twist: 5, carry: 3),
    table_of(:tetrahedron),
    metacyclic(6, 2, twist: 5),
  )

  op = Swap { one: 0, other: each(1, group.size - 1) }.operation(group)
  expect_exports(op)

  // In a group, an element's order is also its least power that's the identity.
  report = Report(op)
  for it in report.profiles {
    var power = it.element, exponent = 1
    while report.identity != power {
      power = op.times(power, it.element)
      exponent += 1
    }

    expect it.order() == exponent
  }
}
