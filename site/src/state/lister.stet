// The list of ways to finish the table, and the search that fills it. Nothing here is saved.
import worker
import ../algebra/laws { Law }
import ../ways/census { Census, usual_effort }
import ../ways/listing { EarlyEnd, Listing }
import ../ways/question { Question }
import ./editor

// The search's effort usually runs out first. This is for a slow device.
const time_limit = 28s

// The worker reports after this much effort, which is about a tenth of a second's.
const portion = 10_000

var latest: Listing? = none
var marks = List<Law>()

// What the list was about before any typing narrowed it.
var first_asked: Question? = none

// The laws that must fail.
pub live marked = @marks.filter(law => not editor.theory.requires(law))

live question = Question(editor.theory, editor.typed, @marked)

live is_decided = editor.status is :complete | :contradictory
live is_narrowed = @first_asked != @question

// The list goes once typing has decided the table. The deep search can find that out late, after a
// list has been asked for. That list stays, or it would vanish though nothing had been changed.
live is_obsolete = @is_narrowed and @is_decided

// It's narrowed as it's read, so a list is never shown beside a table that it isn't about.
pub live shown: Listing? = if @is_obsolete { none } else { @latest?.narrowed(@question) }

tested claim if @shown is some(it) {
  every way in it.ways() {
    every fact in editor.typed { way.has(fact) }
  }
}

// What's hidden is dropped too, so that undoing a change doesn't bring back a list or a mark.
task follow_the_table {
  restart on @question, @is_obsolete

  @marks = @marked
  if @shown is none {
    search.stop()
    @latest = none
  } else if @shown is some(narrowed) and @shown != @latest {
    carry_on(narrowed)
  }
}

pub fn start() {
  @first_asked = @question
  carry_on(Listing(@question))
}

fn carry_on(listing: Listing) {
  @latest = listing
  if listing.progress == :searching {
    search(listing)
    give_up_in_time()
  }
}

pub fn mark(law: Law, must_fail: Bool) {
  @marks.retain(other => other != law)
  if must_fail { @marks.push(law) }
  start()
}

pub fn stop() { cut_short(:stopped) }

action search(so_far: Listing) {
  restart if running

  var census = await worker.keep(() => Census(so_far, usual_effort(so_far.question.theory.size)))
    else return cut_short(:gave_up)
  while @latest?.progress == some(:searching) {
    @latest = await census.run((edit it) => {
      it.advance(portion)
      it.listing
    })
  }
}

action give_up_in_time() {
  restart if running

  await sleep(time_limit)
  cut_short(:gave_up)
}

fn cut_short(how: EarlyEnd) {
  search.stop()
  if edit @latest is some(it) { it.cut_short(how) }
}
