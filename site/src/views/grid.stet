// The operation table.
import ../algebra/operation { Cell, Element, elements }
import ../notation { Notation }
import ../state/cursor
import ../state/editor
import ../state/unfinished_name
import ./name_tags { NameHeading, NameSpan }
import ./tokens { hue_of }

type Origin = empty | typed | deduced

// A screen reader has no use for direction marks.
live spoken = Notation.plain(editor.names)

pub view Grid() {
  live size = editor.theory.size

  <div class="board" style.--size="{@size}" style.--longest="{editor.names.longest()}">
    <table
      id={cursor.grid_id}
      role="grid"
      aria-label="Operation table"
      aria-activedescendant="cell-{cursor.cell.row}-{cursor.cell.column}"
      tabindex="0"
      autofocus
      on.keydown={if cursor.press(event) { event.prevent_default() }}
      on.blur={unfinished_name.end(:focus_lost)}
    >
      <thead>
        <tr>
          <th aria-label="Row times column">"·"</th>
          for column in elements(@size) {
            <NameHeading element={column} scope="col" class.current={column == cursor.cell.column}/>
          }
        </tr>
      </thead>
      <tbody>
        for row in elements(@size) {
          <tr>
            <NameHeading element={row} scope="row" class.current={row == cursor.cell.row}/>
            for column in elements(@size) { <Square cell={Cell { row, column }}/> }
          </tr>
        }
      </tbody>
    </table>
  </div>
}

view Square(cell: Cell) {
  live typed = editor.current.typed_at(cell)?.product
  live product: Element? = @typed else editor.found.step_at(cell)?.fact.product
  live origin: Origin = if @product is none {
    :empty
  } else if @typed is none {
    :deduced
  } else {
    :typed
  }

  live is_selected = cell == cursor.cell
  live name: Text = if @product is some(product) { editor.names.of(product) } else { "" }

  // allow(a11y): The table has the focus, and hears the keys for all its cells.
  <td
    id="cell-{cell.row}-{cell.column}"
    class="square is-{@origin.name}"
    class.cited={cursor.cited.any(fact => fact.cell() == cell)}
    class.blamed={editor.found.blames(cell)}
    aria-selected={@is_selected}
    aria-label="{@spoken.cell(cell)}: {@origin.name} {@name}"
    style.--hue="{hue_of(@product else 0)}"
    style.--wave="{cell.row + cell.column}"
    on.click={cursor.go_to(cell)}
  >
    if @is_selected and unfinished_name.exists {
      <span class="unfinished">{unfinished_name.text}</span>
    } else if @product is some(product) {
      <NameSpan element={product} class="product" key={product}/>
    }
  </td>
}
