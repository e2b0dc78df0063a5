// The sheet that's being edited, which is saved in the browser, and what follows from it.
import storage
import worker
import extra/undo
import ../examples { Example }
import ../findings { Findings }
import ../names { Names }
import ../notation { Notation }
import ../sheet { Sheet }

// The quick search runs between a key and the next frame. If that leaves cells unsettled, the deep
// one takes over in a worker.
pub const quick_effort = 1500
pub const deep_effort = 400_000

var history = undo.History<Sheet>.new()
var deep: Findings? = none

// Earlier releases saved in this area, which a crash can set back by a minute. It's only read.
live saved_earlier = storage.slot("sheet", Example.triangle.sheet(), from_text: sheet.read)

live saved = storage.slot(
  "sheet",
  @saved_earlier.value,
  from_text: sheet.read,
  area: :unsent,
  on.outside_change: @history.clear(),
)

pub live current = @saved.value
pub live theory = @current.theory
pub live typed = @current.typed
pub live can_undo = @history.can_undo()
pub live can_redo = @history.can_redo()

pub live names = Names { all: @current.labels }
pub live notation = Notation.for_screen(@names)

live quick = Findings(@theory, @typed, quick_effort)
live is_deep_current = @deep is some(it) and it.is_about(@theory, @typed)

pub live found: Findings = if @is_deep_current and @deep is some(deep) { deep } else { @quick }
pub live status = @found.status()
pub live is_searching = @quick.status() == :unsettled and not @is_deep_current

// The findings that are shown are never those of an earlier table.
tested claim @found.theory == @current.theory and @found.typed == @current.typed

task search_deeper {
  run while @is_searching
  restart on @theory, @typed

  (asked, given) = (@theory, @typed)
  answer = await worker.run(() => Findings(asked, given, deep_effort))
  @deep = answer else @quick
}

// Makes a change as one step that can be undone.
pub fn change(make_change: fn(edit Sheet)) {
  var edited = copy @current
  @history.change(edit edited, it => make_change(edit it))
  @saved.set(edited)
}

pub fn undo_change() {
  var edited = copy @current
  if @history.undo(edit edited) { @saved.set(edited) }
}

pub fn redo_change() {
  var edited = copy @current
  if @history.redo(edit edited) { @saved.set(edited) }
}
