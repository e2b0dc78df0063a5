// The list of ways to finish the table, and the search that fills it. Nothing here is saved.
import worker
import ../algebra/laws { Law }
import ../ways/listing { Census, Listing, usual_effort }
import ../ways/question { Question }
import ./editor

// The search's effort usually runs out first. This is for a slow device.
const time_limit = 28s

// The worker reports after this much effort, which is about a tenth of a second's.
const portion = 10_000

var latest: Listing? = none
var marks = List<Law>()

// The laws that must fail.
pub live marked = @marks.filter(law => not editor.theory.requires(law))

live question = Question(editor.theory, editor.typed, @marked)

// A list is never shown beside a table that it isn't about.
pub live shown: Listing? = if @latest is some(it) and it.question == @question { it } else { none }

// Lists and marks are dropped as well as hidden, so that undoing a change doesn't bring them back.
task drop_what_is_stale {
  restart on @question

  @marks = @marked
  if @shown is none {
    search.stop()
    @latest = none
  }
}

pub fn start() {
  @latest = Listing(@question)
  search(@question)
  give_up_in_time()
}

pub fn mark(law: Law, must_fail: Bool) {
  @marks.retain(other => other != law)
  if must_fail { @marks.push(law) }
  start()
}

pub fn stop() { cut_short(is_by_hand: true) }

action search(asked: Question) {
  restart if running

  var census = await worker.keep(() => Census(Listing(asked), usual_effort(asked.theory.size)))
    else return cut_short()
  while @latest?.progress == some(:searching) {
    @latest = await census.run((edit it) => {
      it.advance(portion)
      it.listing
    })
  }
}

action give_up_in_time() {
  restart if running

  await sleep(time_limit)
  cut_short()
}

fn cut_short(is_by_hand: Bool = false) {
  search.stop()
  if edit @latest is some(it) { it.cut_short(is_by_hand) }
}
