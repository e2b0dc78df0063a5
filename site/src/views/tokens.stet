// Small pieces that several views share.
import ../algebra/operation { Element, Fact }
import ../state/cursor
import ../state/editor

// These are ordered so that even a small table's colors are far apart.
const hues = [255, 20, 150, 310, 62, 200, 350, 100, 283, 175, 42, 228]

pub fn hue_of(element: Element) -> Int { hues[element] }

// Some products, each of which selects its cell when it's pressed.
pub view FactButtons(facts: [Fact]) {
  <div class="facts">
    for fact in Set.of(facts) key (fact.row, fact.column) {
      <button
        class="plain token"
        class.typed={editor.typed.has(fact)}
        style.--hue="{hue_of(fact.product)}"
        on.click={cursor.show(fact.cell())}
      >
        {editor.notation.fact(fact)}
      </button>
    }
  </div>
}
