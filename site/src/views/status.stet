// The line above the table that says how far along it is.
import icons { Icon }
import ../algebra/kinds
import ../finishing { finishing_moves }
import ../state/cursor
import ../state/editor
import ../wording
import ./results { report_id }

pub view Status() {
  live empty = editor.found.empty_cells().size
  live counts = "{editor.typed.size} typed, {editor.found.steps.size} forced"

  <div class="progress is-{editor.status.name}">
    <div role="status">
      if editor.found.contradiction is some(refutation) {
        <b>"This table can't be finished"</b>
        <span>"It leads to this: {wording.conflict(editor.labels, refutation)}."</span>
      } else if editor.found.finished() is some(op) {
        <b>"Complete: {kinds.kind_of(op).title}"</b>
        <span>{@counts}</span>
      } else {
        <b>"{@counts}, {@empty} empty"</b>
        <span>{outlook()}</span>
      }
    </div>
    if editor.is_searching { <span class="spinner"></span> }
    if editor.status == :complete {
      <button class="primary" on.click={Window.scroll_to(report_id)}>
        <Icon name={icons.arrow_down}/>"See the report"
      </button>
    }
    if @empty > 0 and not editor.found.completions.is_empty() {
      <button class="primary" on.click={finish()}>
        <Icon name={icons.dices}/>"Finish it for me"
      </button>
    }
  </div>
}

fn outlook() -> Str {
  if editor.is_searching { return "Looking for more forced cells…" }
  if editor.status == :open { return "Each empty cell can still go more than one way." }
  if editor.found.completions.is_empty() {
    return "The search gave up before it could tell if this can be finished."
  }

  "It can be finished. The search gave up on some cells, which may be forced."
}

fn finish() {
  moves = finishing_moves(editor.found, editor.quick_effort, Random.below(1_000_000))
  editor.change(sheet => sheet.enter_all(moves))
  Window.focus(cursor.grid_id)
}
