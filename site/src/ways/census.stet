// The search that fills a list of ways. It has three sources of tables:
//
// - The walk goes through every completion in order, so it alone can tell that there are no more.
// - The shortcut is a walk through just the ways that the list had before it was narrowed.
// - The scout looks in random places, since a walk can spend all its time on tables that are alike.
import ../algebra/laws { Law }
import ../algebra/operation { Operation, TableSize }
import ../search/scouting
import ./listing { Listing }
import ./question { Question }
import ./walk { Walk }

// `effort` is all that may be spent, and `scouted` is how much of it the scout has had.
pub type Census {
  pub readonly listing: Listing,
  walk: Walk,
  shortcut: Walk? = none,
  effort: Int,
  scouted: Int = 0,
}
  // Each way that isn't listed yet is still ahead of the walk.
  claim every op: Operation {
    if @listing.progress == :searching and @listing.lacks(op) { @walk.will_reach(op) }
  }
  claim every op: Operation {
    if @shortcut is some(it) and @listing.question.has_way(op) { it.will_reach(op) }
  }

// This lasts about ten seconds in a browser. It isn't a time, so that a search gives up at the same
// place whenever it's run.
pub fn usual_effort(size: TableSize) -> Int { 12_000_000 / size }

pub fn Census.new(take listing: Listing, effort: Int) -> Census {
  claim result.listing == listing

  Question { theory, typed, .. } = listing.question

  // Groups are few, but typed cells spoil the symmetry that makes them quick to go through. So
  // they're found without those, and renamed to fit.
  is_group = [Law.associative, :latin_rows, :latin_columns].all(law => theory.requires(law))
  walk = Walk(theory, if is_group { [] } else { typed })
  shortcut = listing.candidates.map(tables => Walk.among(theory, tables))
  Census { walk, shortcut, listing, effort }
}

// The page would pause if it had to draw many more large tables in one go.
const max_added_at_once = 10

// Spends some of the effort. How it's shared out among the calls makes no difference to the list.
pub fn Census.advance(edit self, portion: Int) {
  claim @listing.question == old @listing.question and @listing.limit == old @listing.limit

  // The search only adds to the list.
  claim every way in old @listing.ways() { @listing.ways().has(way) }

  (until, enough) = (@spent() + portion, @listing.size() + max_added_at_once)
  while @listing.progress == :searching and @spent() < until and @listing.size() < enough {
    match @next_move() {
      :conclude => @listing.conclude()
      :give_up => @listing.cut_short(:gave_up)
      :take_shortcut => @walk = @shortcut.take() else never
      :scout => @scout()
      :walk => if @walk.step() is some(found) { @listing.consider(found) }
    }
  }
}

type Move = conclude | give_up | take_shortcut | scout | walk

const head_start = 20_000

fn Census.next_move(self) -> Move {
  if @walk.is_over() { return :conclude }
  if @spent() >= @effort { return :give_up }

  // The walk gets a head start, which is enough for most tables. Even the shortcut waits, since a
  // nearly full table is much quicker to walk than to rename.
  past_head_start = @walk.spent() - head_start
  if past_head_start <= 0 { return :walk }
  if @shortcut is not none { return :take_shortcut }

  // From there on, the scout gets as much effort as the walk.
  if @scouted < past_head_start { :scout } else { :walk }
}

fn Census.spent(self) -> Int { @walk.spent() + @scouted }

const effort_per_sortie = 1000

fn Census.scout(edit self) {
  Question { theory, typed, .. } = @listing.question
  sortie = scouting.scout(theory, typed, effort_per_sortie, @scouted)
  @scouted += 1 + sortie.spent
  if sortie.found is some(found) { @listing.consider(found) }
}
