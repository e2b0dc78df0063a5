// The line above the table that says how far along it is.
import icons { Icon }
import ../finishing
import ../headline
import ../state/cursor
import ../state/editor
import ../state/lister
import ./results { report_id }
import ./ways { ways_id }

pub view Status() {
  live empty = editor.found.empty_cells().size

  <div class="progress is-{editor.status.name}">
    <div role="status">
      <b>{headline.title(editor.found)}</b>
      <span>{headline.detail(editor.found, editor.notation, editor.is_searching)}</span>
    </div>
    if editor.is_searching { <span class="spinner"></span> }
    if editor.status == :complete {
      <button class="primary" on.click={Window.scroll_to(report_id)}>
        <Icon name={icons.arrow_down}/>"See the report"
      </button>
    }
    if @empty > 0 and editor.status != :contradictory {
      <div class="offers">
        if not editor.found.completions.is_empty() {
          <button class="primary" on.click={finish()}>
            <Icon name={icons.dices}/>"Finish it for me"
          </button>
        }
        <button on.click={list()}><Icon name={icons.layout_grid}/>"List the ways"</button>
      </div>
    }
  </div>
}

fn list() {
  lister.start()
  Window.focus(ways_id)
  Window.scroll_to(ways_id)
}

fn finish() {
  (found, seed) = (editor.found, Random.below(1_000_000))
  editor.change(sheet => finishing.finish(edit sheet, found, editor.quick_effort, seed))
  Window.focus(cursor.grid_id)
}
