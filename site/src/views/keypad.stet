// A button for each element, for touch screens and for names that are hard to type.
import icons { Icon }
import ../algebra/operation { elements }
import ../state/cursor
import ../state/editor
import ./name_tags { NameButton }
import ./tokens { hue_of }

pub view Keypad() {
  live typed = editor.current.typed_at(cursor.cell)?.product
  live is_name_begun = not cursor.draft.is_empty()

  // The table enters an unfinished name when it loses the focus, so a press here mustn't take that.
  // allow(a11y): From the keyboard, Escape drops an unfinished name.
  <div
    class="keypad"
    class.name-begun={@is_name_begun}
    role="group"
    aria-label="Set the selected cell"
    on.mousedown={if @is_name_begun { event.prevent_default() }}
    on.click={if @is_name_begun { cursor.cancel_draft() }}
  >
    <span class="math target">"{editor.notation.cell(cursor.cell)} ="</span>
    for a in elements(editor.theory.size) {
      <NameButton
        element={a}
        class="plain token"
        class.ruled-out={cursor.prospects.get(a) is some(:ruled_out(_))}
        style.--hue="{hue_of(a)}"
        aria-label="Enter {editor.names.of(a)}"
        aria-pressed={@typed == a}
        on.click={
          cursor.enter(a)
          Window.focus(cursor.grid_id)
        }
      />
    }
    <button
      class="icon ghost"
      aria-label="Clear this cell"
      data-tip="Clear this cell"
      disabled={@typed is none}
      on.click={
        cursor.clear()
        Window.focus(cursor.grid_id)
      }
    >
      <Icon name={icons.delete}/>
    </button>
  </div>
  <p class="hint danger" role="alert">{cursor.complaint}</p>
  if cursor.complaint.is_empty() {
    <p class="hint muted">
      "Solid cells are typed, and faint ones are forced. "
      <span>
        "Type a name, or paste rows. "
        <kbd>"Del"</kbd>
        " clears it, and "
        <kbd>"Enter"</kbd>
        " finds the next empty one."
      </span>
    </p>
  }
}
