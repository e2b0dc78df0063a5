// The different ways to finish a table. The claims on a Listing hold whatever the search does.
import ../algebra/checks
import ../algebra/kinds
import ../algebra/laws { Law }
import ./matching { Colored }
import ../algebra/operation { Fact, Operation, TableSize }
import ../algebra/renaming { are_same }
import ../algebra/small_groups
import ../logic/theory { is_completion }
import ../search/scouting
import ./question { Question }
import ./walk { Walk }

pub const max_listed = 200

// The walk has this much effort to itself, and then takes turns with the scout.
const head_start = 20_000
const effort_per_sortie = 1000

// `rank` is the place of the table's kind in the menu of laws, and then its SmallGroup number.
type Entry { table: Colored, rank: (Int, Int) }

pub type Progress = searching | all_found | more_found | gave_up | stopped

pub type Listing {
  pub readonly question: Question,
  pub readonly limit: Size,
  pub readonly progress: Progress = :searching,
  entries: List<Entry> = [],
  // Tables that no renaming fits to the typed cells. That can be slow to find out.
  misfits: List<Colored> = [],
}
  claim every entry in @entries { @question.has_way(entry.table.op) }
  // No two entries are the same up to renaming.
  claim every i, one in @entries {
    every j, other in @entries { i == j or not are_same(one.table.op, other.table.op) }
  }
  claim if @progress == :all_found {
    every op: Operation { not is_missing(@question, @entries, op) }
  }
  claim @entries.size <= @limit
  claim if @progress == :more_found {
    @entries.size == @limit and any op: Operation { is_missing(@question, @entries, op) }
  }
  claim every misfit in @misfits { is_no_way(@question, misfit.op) }

spec fn is_no_way(question: Question, found: Operation) -> Bool {
  every op: Operation { not (question.has_way(op) and are_same(op, found)) }
}

// Whether this is a way, and no renaming of it is listed.
spec fn is_missing(question: Question, entries: [Entry], op: Operation) -> Bool {
  question.has_way(op) and every entry in entries { not are_same(op, entry.table.op) }
}

pub fn Listing.new(question: Question, limit: Size = max_listed) -> Listing {
  claim result.question == question and result.limit == limit and result.progress == :searching

  Listing { question, limit }
}

pub fn Listing.ways(self) -> List<Operation> { @entries.map(entry => entry.table.op) }

// Lists a renaming of this table, if one is a way and none is listed yet.
fn Listing.consider(edit self, found: Operation) {
  require @progress == :searching

  if @question.must_fail.any(law => checks.holds(found, law)) { return }
  colored = Colored(found)
  if @entries.any(entry => colored.is_same_as(entry.table)) { return }
  if @misfits.any(misfit => colored.is_same_as(misfit)) { return }
  way = fitted(@question, found) else {
    @misfits.push(colored)
    return
  }

  if not is_completion(way, @question.theory, @question.typed) {
    panic("the search finished a table wrongly")
  }

  if @entries.size == @limit {
    @progress = :more_found
    return
  }

  rank = (Int(kinds.kind_of(way)), small_groups.identify(way)?.number else 0)
  @entries.insert(@entries.count(entry => entry.rank <= rank), Entry { table: Colored(way), rank })
}

// Renames a table, if need be, so that it has the typed products and the chosen identity.
fn fitted(question: Question, found: Operation) -> Operation? {
  if question.typed.all(fact => found.has(fact)) { return found }
  var wanted = question.typed
  if question.theory.requires(:identity) {
    e = question.theory.identity
    wanted += operation.elements(found.size).map(a => Fact(e, a, a))
  }

  matching.renamed_to_have(found, wanted)
}

// A listing, and the search that's filling it.
pub type Census { pub readonly listing: Listing, walk: Walk, effort: Int, scouted: Int = 0 }

// This lasts five to twenty seconds in a browser. It isn't a time, so that a search gives up at the
// same place whenever it's run.
pub fn usual_effort(size: TableSize) -> Int { 12_000_000 / size }

pub fn Census.new(take listing: Listing, effort: Int) -> Census {
  Question { theory, typed, .. } = listing.question

  // Groups are few, but typed cells spoil the symmetry that makes them quick to go through. So
  // they're found without those, and renamed to fit.
  is_group = [Law.associative, :latin_rows, :latin_columns].all(law => theory.requires(law))
  Census { walk: Walk(theory, if is_group { [] } else { typed }), listing, effort }
}

// Spends some of the effort. How it's shared out among the calls makes no difference to the list.
pub fn Census.advance(edit self, portion: Int) {
  until = @spent() + portion
  while @listing.progress == :searching and @spent() < until {
    if @walk.is_over() {
      @listing.progress = :all_found
    } else if @spent() >= @effort {
      @listing.progress = :gave_up
    } else if @scouted + head_start < @walk.spent() {
      @scout()
    } else if @walk.step() is some(found) {
      @listing.consider(found)
    }
  }
}

fn Census.spent(self) -> Int { @walk.spent() + @scouted }

fn Census.scout(edit self) {
  Question { theory, typed, .. } = @listing.question
  sortie = scouting.scout(theory, typed, effort_per_sortie, @scouted)
  @scouted += 1 + sortie.spent
  if sortie.found is some(found) { @listing.consider(found) }
}
