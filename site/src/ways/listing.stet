// The different ways to finish a table. census.stet searches for them, and the claims on a Listing
// hold whatever that does.
import ../algebra/checks
import ../algebra/kinds
import ../algebra/laws { Law }
import ../algebra/operation { Fact, Operation }
import ../algebra/renaming { are_same, same_both_ways, same_if_equal, same_in_turn, same_laws }
import ../algebra/small_groups
import ../logic/theory { has_all, is_model }
import ../logic/verify
import ./matching { Colored }
import ./question { Question }

part proofs/listing

pub const max_listed = 200

// `rank` is the place of the table's kind in the menu of laws, and then its SmallGroup number.
type Entry { table: Colored, rank: (Int, Int) }

pub type Progress = searching | all_found | more_found | gave_up | stopped

pub type Listing {
  pub readonly question: Question,
  pub readonly limit: Size,
  pub readonly progress: Progress = :searching,
  entries: List<Entry> = [],
  // Tables that no renaming fits to the typed cells. That can be slow to find out.
  misfits: List<Colored> = [],
  // All the ways that there were before the list was narrowed, if it had found them all.
  pub readonly candidates: List<Operation>? = none,
}
  claim every entry in @entries { @question.has_way(entry.table.op) }
  // No two entries are the same up to renaming.
  claim every i, one in @entries {
    every j, other in @entries { i == j or not are_same(one.table.op, other.table.op) }
  }
  claim if @progress == :all_found {
    every op: Operation { not is_missing(@question, @entries, op) }
  }
  claim @entries.size <= @limit
  claim if @progress == :more_found {
    @entries.size == @limit and any op: Operation { is_missing(@question, @entries, op) }
  }
  claim every misfit in @misfits { is_no_way(@question, misfit.op) }
  claim if @candidates is some(tables) { covers(@question, tables) }

// Whether each way is a renaming of one of these tables.
spec fn covers(question: Question, tables: [Operation]) -> Bool {
  every op: Operation {
    if question.has_way(op) {
      any table in tables { is_model(table, question.theory) and are_same(op, table) }
    }
  }
}

spec fn is_no_way(question: Question, found: Operation) -> Bool {
  every op: Operation { not (question.has_way(op) and are_same(op, found)) }
}

// Whether this is a way, and no renaming of it is listed.
spec fn is_missing(question: Question, entries: [Entry], op: Operation) -> Bool {
  question.has_way(op) and every entry in entries { not are_same(op, entry.table.op) }
}

pub spec fn Listing.lacks(self, op: Operation) -> Bool { is_missing(@question, @entries, op) }

pub fn Listing.new(question: Question, limit: Size = max_listed) -> Listing {
  claim result.question == question and result.limit == limit and result.progress == :searching

  Listing { question, limit }
}

pub fn Listing.ways(self) -> List<Operation> {
  claim every way in result { @question.has_way(way) }
  claim every i, one in result {
    every j, other in result { i == j or not are_same(one, other) }
  }

  claim every op: Operation {
    if @progress == :all_found and @question.has_way(op) {
      any way in result { are_same(op, way) }
    }
  }

  claim result.size <= @limit
  claim if @progress == :more_found {
    result.size == @limit and any op: Operation {
      @question.has_way(op) and every way in result { not are_same(op, way) }
    }
  }

  @entries.map(entry => entry.table.op)
}

pub fn Listing.size(self) -> Size { @entries.size }

// Ends a search that has found every way.
pub fn Listing.conclude(edit self) {
  proved require every op: Operation { not @lacks(op) }

  @progress = :all_found
}

// A search is stopped by a person, and gives up by itself.
pub type EarlyEnd = stopped | gave_up

// Ends a search early. What it found stays.
pub fn Listing.cut_short(edit self, how: EarlyEnd) {
  claim @question == old @question and identical(@entries, old @entries)
  claim if old @progress != :searching { @progress == old @progress }

  if @progress == :searching {
    @progress = if how == :stopped { :stopped } else { :gave_up }
  }
}

// The list for a table that has gained typed products, or none if it has changed in another way. A
// table that leaves may have a renaming that fits, so the search usually has to go on.
pub fn Listing.narrowed(self, question: Question) -> Listing? {
  claim (result is not none) == question.only_adds_to(@question)
  claim if result is some(it) { it.question == question and it.limit == @limit }
  claim if result is some(it) {
    it.ways() == @ways().filter(way => question.typed.all(fact => way.has(fact)))
  }

  claim if result is some(it) { (it.progress == :stopped) == (@progress == :stopped) }
  claim if result is some(it) and @progress == :searching { it.progress == :searching }

  if question == @question { return self }
  if not question.only_adds_to(@question) { return none }
  entries = @entries.filter(entry => question.typed.all(fact => entry.table.op.has(fact)))
  progress: Progress = match @progress {
    :stopped => :stopped
    :all_found if entries.size == @entries.size => :all_found
    else => :searching
  }

  proof filter_then_map(@entries, question.typed)
  candidates = if @progress == :all_found { some(@ways()) } else { @candidates }
  Listing { question, limit: @limit, progress, entries, misfits: @misfits, candidates }
}

// Lists a renaming of this table, if one is a way and none is listed yet.
pub fn Listing.consider(edit self, found: Operation) {
  require @progress == :searching and found.size == @question.theory.size
  claim @question == old @question and @limit == old @limit
  claim every entry in old @entries { @entries.has(entry) }
  claim every way in old @ways() { @ways().has(way) }
  claim every op: Operation {
    if @progress == :searching and is_missing(@question, @entries, op) {
      is_missing(@question, old @entries, op) and not are_same(op, found)
    }
  }

  proof all_or_none_alike(found)
  if @question.must_fail.any(law => checks.holds(found, law)) { return }
  colored = Colored(found)
  if @entries.any(entry => colored.is_same_as(entry.table)) { return }
  if @misfits.any(misfit => colored.is_same_as(misfit)) { return }
  way = fitted(@question, found) else {
    @misfits.push(colored)
    return
  }

  verify.completion(@question.theory, @question.typed, way)
  @add(way)
}

fn Listing.add(edit self, way: Operation) {
  proved require @progress == :searching and is_missing(@question, @entries, way)
  claim @question == old @question and @limit == old @limit
  claim every entry in old @entries { @entries.has(entry) }
  claim every op: Operation {
    if @progress == :searching and is_missing(@question, @entries, op) {
      is_missing(@question, old @entries, op) and not are_same(op, way)
    }
  }

  if @entries.size == @limit {
    @progress = :more_found
    return
  }

  prove every entry in @entries { not are_same(entry.table.op, way) } by {
    same_both_ways(entry.table.op, way)
  }

  rank = (Int(kinds.kind_of(way)), small_groups.identify(way)?.number else 0)
  @entries.insert(@entries.count(entry => entry.rank <= rank), Entry { table: Colored(way), rank })
}

// Renames a table, if need be, so that it has the typed products and the chosen identity.
fn fitted(question: Question, found: Operation) -> Operation? {
  require found.size == question.theory.size
  claim if result is some(way) { are_same(found, way) } else { is_no_way(question, found) }

  proof same_if_equal(found, found)
  if question.typed.all(fact => found.has(fact)) { return found }
  var wanted = question.typed
  if question.theory.requires(:identity) {
    e = question.theory.identity
    wanted += operation.elements(found.size).map(a => Fact(e, a, a))
  }

  matching.renamed_to_have(found, wanted)
}
