// Only a census fills a list, so these test listing.stet too.
import random
import ../algebra/kinds { Kind }
import ../algebra/operation { Fact, elements }
import ../algebra/small_groups
import ../logic/theory { Theory }
import ../sheet { Sheet }
import ../test_support/brute_force { all_completions, shape_of }
import ../test_support/drawn { SizeUpToThree }
import ./listing { max_listed }

// Every size gets at least this much on the page.
const plenty = usual_effort(operation.max_size)

fn answer(question: Question, limit: Size = max_listed, effort: Int = plenty) -> Listing {
  settled(Listing(question, limit: limit), effort: effort)
}

fn settled(listing: Listing, effort: Int = plenty) -> Listing {
  var census = Census(listing, effort)
  while census.listing.progress == :searching { census.advance(1000) }
  census.listing
}

fn ask(kind: Kind, size: TableSize, typed: List<Fact> = [], marked: List<Law> = []) -> Listing {
  answer(Question(Theory { size, ticked: kinds.laws_of(kind) }, typed, marked))
}

// The ways, if the listing says that these are all.
fn all_of(listing: Listing) -> List<Operation> {
  expect listing.progress == :all_found
  listing.ways()
}

fn numbers(listing: Listing) -> List<Int> {
  all_of(listing).map(op => small_groups.identify(op)?.number else panic("it isn't a group"))
}

fn rows(op: Operation) -> List<List<Int>> { elements(op.size).map(a => op.row(a).map(b => Int(b))) }

test "there are five groups of eight, and four have an element of order four" {
  expect numbers(ask(:group, 8)) == [1, 2, 5, 3, 4]
  typed: List<Fact> = [Fact(1, 1, 2), Fact(2, 2, 0)]
  listing = ask(:group, 8, typed: typed)
  expect numbers(listing) == [1, 2, 3, 4]
  expect listing.ways().all(op => typed.all(fact => op.has(fact)))
}

test "there are five groups of twelve, and the abelian ones come first" {
  expect numbers(ask(:group, 12)) == [2, 5, 1, 3, 4]
  expect numbers(ask(:group, 12, marked: [:commutative])) == [1, 3, 4]
  expect numbers(ask(:abelian_group, 12)) == [2, 5]
}

test "the groups of every size are all found, whichever laws ask for them" {
  size = each(1..=12)
  ticked: List<Law> = each([:associative, :inverses], [:associative, :latin_rows, :latin_columns])
  listing = answer(Question(Theory { size, ticked, identity: size / 2 }, [], []))
  expect all_of(listing).size == [1, 1, 1, 2, 1, 2, 1, 5, 2, 2, 1, 5][size - 1]
}

test "semigroups are counted up to renaming, and not up to mirror image" {
  expect all_of(ask(:semigroup, 3)).size == 24
  expect all_of(ask(:semigroup, 4)).size == 188
  expect all_of(ask(:semigroup, 4, marked: [:commutative])).size == 130
  expect all_of(ask(:semigroup, 4, marked: [:commutative, :identity])).size == 114
  expect all_of(ask(:semigroup, 2, marked: [:commutative])).map(rows).sorted()
    == [[[0, 0], [1, 1]], [[0, 1], [0, 1]]]
}

test "of the 228 monoids of five, 200 are listed, and the limit counts after the marks" {
  listing = ask(:monoid, 5)
  expect listing.progress == :more_found and listing.ways().size == 200
  expect all_of(ask(:monoid, 5, marked: [:commutative])).size == 150
  expect all_of(answer(listing.question, limit: 228)).size == 228
  expect answer(listing.question, limit: 227).progress == :more_found
}

test "five loops of five aren't associative, and none of four" {
  expect all_of(ask(:unital_quasigroup, 5, marked: [:associative])).size == 5
  expect all_of(ask(:unital_quasigroup, 4, marked: [:associative])) == []
}

test "with no laws, an identity can be any element" {
  expect all_of(ask(:magma, 2)).size == 10
  ways = all_of(ask(:magma, 2, typed: [Fact(0, 0, 1)]))
  expect ways.size == 7 and rows(ways[0]) == [[1, 0], [0, 1]]
  others = all_of(ask(:magma, 2, typed: [Fact(0, 0, 1)], marked: [:identity]))
  expect others.map(shape_of).sorted() == ways[1..].map(shape_of).sorted()
}

// These counts are from the On-Line Encyclopedia of Integer Sequences.
test "other kinds come to their known counts" {
  (kind, size, count) = each(
    (Kind.quandle, 6, 73),
    (:rack, 5, 74),
    (:semilattice, 6, 53),
    (:band, 4, 46),
    (:quasigroup, 4, 35),
    (:unital_quasigroup, 6, 109),
  )
  expect all_of(ask(kind, size)).size == count
}

test "large tables are found, even where the first in order all obey the marked law" {
  set_time_limit(120s)
  (kind, law) = each(
    (Kind.semigroup, Law.commutative),
    (:semigroup, :distributive),
    (:unital_quasigroup, :associative),
  )
  question = Question(Theory { size: 12, ticked: kinds.laws_of(kind) }, [], [law])
  listing = answer(question, limit: 10, effort: plenty / 10)
  expect listing.progress == :more_found and listing.ways().all(op => not obeys(op, law))
}

test "only the dihedral group of twelve has seven elements of order two, and none has eight" {
  set_time_limit(120s)
  squares = List.filled_by(8, a => Fact(a + 4, a + 4, 0))
  expect numbers(ask(:group, 12, typed: squares[..7])) == [4]
  expect numbers(ask(:group, 12, typed: squares)) == []
}

test "a search that runs out of effort says so, and keeps what it found" {
  listing = answer(ask(:semigroup, 4).question, effort: 500)
  expect listing.progress == :gave_up and 0 < listing.ways().size < 188
}

fn obeys(op: Operation, law: Law) -> Bool {
  facts = operation.cells(op.size).map(cell => op.fact_at(cell))
  elements(op.size).any(
    identity => brute_force.can_finish(Theory { size: op.size, ticked: [law], identity }, facts)
  )
}

test "the list is what brute force gives, in order" (seed: u64, size: SizeUpToThree, limit: u8) {
  set_time_limit(120s)
  var rng = random.new(seed)
  sheet = drawn.sparse_sheet(edit rng, size)
  marked = Law.all.filter(law => not sheet.theory.requires(law) and rng.chance(0.2))
  listing = answer(Question(sheet.theory, sheet.typed, marked), limit: limit)
  expect_as_brute_force(listing, sheet, marked, limit)
}

fn expect_as_brute_force(listing: Listing, sheet: Sheet, marked: [Law], limit: Size) {
  right =
    all_completions(sheet.theory, sheet.typed).filter(op => not marked.any(law => obeys(op, law)))
  count = Set.of(right.map(shape_of)).size

  ways = listing.ways()
  expect listing.progress == if count > limit { :more_found } else { :all_found }
  expect ways.size == min(count, limit) and Set.of(ways.map(shape_of)).size == ways.size
  expect ways.all(op => right.any(it => rows(it) == rows(op)))
  places = ways.map(op => Kind.all.find(kinds.kind_of(op)) else never)
  expect places == places.sorted()
}

test "groups that are renamed to fit typed cells are those that a plain walk finds" (seed: u64) {
  set_time_limit(120s)
  var rng = random.new(seed)
  size = rng.choice([4, 6]) else never
  ticked: List<Law> = each([:associative, :inverses], [:associative, :latin_rows, :latin_columns])
  theory = Theory { size, ticked, identity: rng.below(size) }
  typed = rng.sample(operation.cells(size), rng.below(4))
    .map(it => Fact(it.row, it.column, rng.below(size)))
  question = Question(theory, typed, [])
  var plain = Census { listing: Listing(question), walk: Walk(theory, typed), effort: plenty }
  while plain.listing.progress == :searching { plain.advance(plenty) }
  expect numbers(answer(question)) == numbers(plain.listing)
}

test "the list doesn't depend on the order of typing, or on how the effort is shared out" {
  set_time_limit(120s)
  theory = Theory { size: 12, ticked: [:latin_rows, :latin_columns] }
  typed: List<Fact> = [Fact(1, 2, 3), Fact(0, 0, 4)]
  question = Question(theory, typed.reversed(), [:identity, :commutative])
  var census = Census(Listing(question, limit: 20), plenty)
  while census.listing.progress == :searching { census.advance(7) }
  expect census.scouted > 0
  expect census.listing == answer(Question(theory, typed, [:commutative, :identity]), limit: 20)
}

fn after_typing(listing: Listing, added: [Fact]) -> Listing {
  Question { theory, typed, must_fail } = listing.question
  listing.narrowed(Question(theory, typed + added, must_fail)) else panic("the list went")
}

test "a list is only narrowed by a change that adds products and does nothing else" {
  listing = ask(:monoid, 3, typed: [Fact(1, 1, 1)], marked: [:commutative])
  more = after_typing(listing, [Fact(2, 2, 2)]).question
  expect listing.narrowed(listing.question) == listing
  other = each(
    Question { ..more, typed: [Fact(2, 2, 2)] },
    Question { ..more, typed: [Fact(1, 1, 0), Fact(2, 2, 2)] },
    Question { ..more, must_fail: [] },
    Question { ..more, must_fail: [:commutative, :idempotent] },
    Question { ..more, theory: Theory { ..more.theory, size: 4 } },
    Question { ..more, theory: Theory { ..more.theory, identity: 1 } },
    Question { ..more, theory: Theory { ..more.theory, ticked: [:associative] } },
  )
  expect listing.narrowed(other) is none
}

test "a table that leaves the list comes back renamed, if that gives it the new product" {
  listing = ask(:group, 4)
  expect all_of(listing).size == 2

  // Each of a, b and c is the element of order two in some renaming of the cyclic group.
  x = each(1, 2, 3)
  expect numbers(settled(after_typing(listing, [Fact(x, x, 0)]))) == [1, 2]
}

test "a list that has all the ways and loses none needs no search" {
  listing = ask(:group, 4)
  expect all_of(after_typing(listing, [Fact(0, 1, 1)])) == listing.ways()
}

test "a list that had all the ways still has them all, where a new search would give up" {
  set_time_limit(120s)
  listing = answer(
    Question(Theory { size: 9, ticked: [:distributive, :latin_rows, :latin_columns] }, [], [])
  )
  expect all_of(listing).size == 8

  // The second product comes before the search for the first has begun.
  later = after_typing(after_typing(listing, [Fact(0, 1, 2)]), [Fact(3, 4, 5), Fact(6, 7, 8)])
  effort = 2 * head_start
  expect answer(later.question, effort: effort).progress == :gave_up
  ways = all_of(settled(later, effort: effort))
  expect ways.size == 8 and later.ways().size < 8
}

test "a list that had more, or gave up, is searched again for the new table" {
  question = ask(:monoid, 3).question
  listing = each(answer(question, limit: 3), answer(question, effort: 0))
  expect listing.progress is :more_found | :gave_up
  expect all_of(settled(after_typing(listing, [Fact(2, 2, 1)]))).size == 3
}

test "a list that was stopped only loses tables" {
  var census = Census(Listing(ask(:semigroup, 3).question), plenty)
  census.advance(plenty)
  var listing = copy census.listing
  listing.cut_short(:stopped)
  kept = listing.ways().filter(op => op.has(Fact(2, 2, 0)))
  expect 0 < kept.size < listing.ways().size

  later = settled(after_typing(listing, [Fact(2, 2, 0)]))
  expect later.progress == :stopped and later.ways() == kept
}

test "a list that's narrowed at any point keeps its entries, and ends as brute force does" (
  seed: u64,
  size: SizeUpToThree,
  limit: u8,
) {
  set_time_limit(120s)
  var rng = random.new(seed)
  var sheet = drawn.sparse_sheet(edit rng, size)
  marked = Law.all.filter(law => not sheet.theory.requires(law) and rng.chance(0.1))
  var listing = Listing(Question(sheet.theory, sheet.typed, marked), limit: limit)
  for cell in rng.sample(operation.cells(size), min(3, size * size)) {
    if sheet.typed_at(cell) is not none { continue }
    var census = Census(listing, plenty)
    census.advance(rng.below(20))
    listing = if rng.chance(0.5) { settled(census.listing) } else { census.listing }

    fact = rng.choice(listing.ways())?.fact_at(cell) else Fact(cell.row, cell.column, 0)
    sheet.enter(fact)
    kept = listing.ways().filter(op => op.has(fact))
    listing = after_typing(listing, [fact])
    expect listing.ways() == kept

    ended = settled(listing)
    expect ended.ways().filter(op => kept.has(op)) == kept
    expect_as_brute_force(ended, sheet, marked, limit)

    // A table this small never outlasts the head start.
    if Census(listing, plenty).shortcut is some(walk) {
      var renaming = Census { listing, walk, effort: plenty }
      while renaming.listing.progress == :searching { renaming.advance(plenty) }
      expect_as_brute_force(renaming.listing, sheet, marked, limit)
    }
  }
}
