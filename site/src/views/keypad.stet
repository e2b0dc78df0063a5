// A button for each element, for touch screens and for names that are hard to type.
import icons { Icon }
import ../algebra/operation { elements }
import ../state/cursor
import ../state/editor
import ../state/unfinished_name { KeypadArea }
import ./name_tags { NameButton }
import ./tokens { hue_of }

pub view Keypad() {
  live typed = editor.current.typed_at(cursor.cell)?.product

  <KeypadArea class="keypad" aria-label="Set the selected cell">
    <span class="math target">"{editor.notation.cell(cursor.cell)} ="</span>
    for a in elements(editor.theory.size) {
      <NameButton
        element={a}
        class="plain token"
        class.ruled-out={cursor.prospects.get(a) is some(:ruled_out(_))}
        style.--hue="{hue_of(a)}"
        aria-label="Enter {editor.names.of(a)}"
        aria-pressed={@typed == a}
        on.click={
          cursor.enter(a)
          Window.focus(cursor.grid_id)
        }
      />
    }
    <button
      class="icon ghost"
      aria-label="Clear this cell"
      data-tip="Clear this cell"
      disabled={@typed is none}
      on.click={
        cursor.clear()
        Window.focus(cursor.grid_id)
      }
    >
      <Icon name={icons.delete}/>
    </button>
  </KeypadArea>
  <p class="hint danger" role="alert">{cursor.complaint}</p>
  if cursor.complaint.is_empty() {
    <p class="hint muted">
      "Solid cells are typed, and faint ones are forced. "
      <span>
        "Type a name, or paste rows. "
        <kbd>"Del"</kbd>
        " clears it, and "
        <kbd>"Enter"</kbd>
        " finds the next empty one."
      </span>
    </p>
  }
}
