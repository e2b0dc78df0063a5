// The buttons that act on the whole sheet, and their shortcuts.
import icons { Icon }
import widgets/dialog
import widgets/menus
import widgets/shortcuts { Command }
import ../examples { Example }
import ../state/cursor
import ../state/editor

type Action = undo | redo

const commands: List<Command<Action>> = [
  Command { id: :undo, label: "Undo", keys: "mod+z" },
  Command { id: :redo, label: "Redo", keys: "mod+shift+z" },
  Command { id: :redo, label: "Redo", keys: "mod+y" },
]

var listener = shortcuts.Listener()

pub fn press(key: KeyEvent) {
  match @listener.press(key, commands) {
    some(:undo) => editor.undo_change()
    some(:redo) => editor.redo_change()
    none => {}
  }
}

pub view Toolbar() {
  <div class="row" style.--gap="0.25rem">
    <button
      class="icon ghost"
      aria-label="Undo"
      data-tip="Undo"
      disabled={not editor.can_undo}
      on.click={editor.undo_change()}
    >
      <Icon name={icons.undo_2}/>
    </button>
    <button
      class="icon ghost"
      aria-label="Redo"
      data-tip="Redo"
      disabled={not editor.can_redo}
      on.click={editor.redo_change()}
    >
      <Icon name={icons.redo_2}/>
    </button>
    <button class="ghost" disabled={editor.typed.is_empty()} on.click={clear_table()}>
      <Icon name={icons.eraser}/>"Clear table"
    </button>
    <menus.Menu>
      view label() { <Icon name={icons.book_open}/>"Examples" }
      for example in Example.all {
        <menus.MenuItem on.click={open(example)}>{example.title}</menus.MenuItem>
      }
    </menus.Menu>
  </div>
}

fn clear_table() {
  editor.change(sheet => sheet.clear_all())
  Window.focus(cursor.grid_id)
}

action open(example: Example) {
  skip if running

  if not Example.all.any(it => it.sheet() == editor.current) {
    is_agreed = await dialog.confirm(
      "Replace your table with this example?",
      detail: "Only one table is saved. Undo can bring yours back until this tab is closed or reloaded, or the table is changed in another tab.",
      accept: "Replace it",
      is_destructive: true,
    )
    if not is_agreed { return }
  }

  editor.change(sheet => sheet = example.sheet())

  // The last deduction is selected, since it tends to have the most to explain.
  if editor.found.steps.last() is some(step) { cursor.go_to(step.fact.cell()) }
  Window.focus(cursor.grid_id)
}
