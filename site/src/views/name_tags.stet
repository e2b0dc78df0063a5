// Tags that hold one element's name and nothing else. Each has the name's `dir`, so it needs no
// direction marks, and its text can be selected and copied as it's spelled.
import ../algebra/operation { Element, Fact }
import ../direction
import ../state/editor
import ./tokens { hue_of }

live dirs = editor.names.all.map(name => direction.of(name))

pub view NameHeading(element: Element, ...th) {
  <th dir={@dirs[element].name} ...>{editor.names.of(element)}</th>
}

pub view NameSpan(element: Element, ...span) {
  <span dir={@dirs[element].name} ...>{editor.names.of(element)}</span>
}

pub view NameButton(element: Element, ...button) {
  <button dir={@dirs[element].name} ...>{editor.names.of(element)}</button>
}

pub view NameOption(element: Element) {
  <option value="{element}" dir={@dirs[element].name}>{editor.names.of(element)}</option>
}

// A row of a finished table. A long list has 30,000 cells, which is too many for a view each.
pub view NameRow(row: Element, products: [Element]) {
  <tr>
    <NameHeading element={row} scope="row"/>
    for column, product in products key column {
      <td
        dir={@dirs[product].name}
        class.typed={editor.typed.has(Fact(row, column, product))}
        style.--hue="{hue_of(product)}"
      >
        {editor.names.of(product)}
      </td>
    }
  </tr>
}
