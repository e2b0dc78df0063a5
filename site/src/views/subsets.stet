// A finished table's substructures.
import ../algebra/operation { Element, elements }
import ../algebra/substructures { Substructure, generated_by, includes }
import ../report/lattice { Lattice, lay_out }
import ../report/report { Report }
import ../state/editor
import ./name_tags { NameButton }
import ./tokens { hue_of }

// No group that fits has more subgroups than this.
const max_listed = 16

pub view Subsets(report: Report) {
  var generators = List<Element>()
  live generated = generated_by(report.op, @generators)
  live layout = lay_out(report.substructures)
  live listed = report.substructures[..min(max_listed, report.substructures.size)]

  if @layout is some(layout) {
    <div class="scroller">
      <Diagram
        lattice={layout}
        all={report.substructures}
        lit={@generated}
        on.pick={@generators = value}
      />
    </div>
  }
  <GeneratorPicker generators={edit @generators}/>
  <output class="math generated">
    if @generators.is_empty() {
      "Pick some elements to see what they generate."
    } else {
      "{editor.notation.span(@generators)} = {editor.notation.set(@generated)}"
    }
  </output>
  <ul class="subsets">
    for it in @listed key editor.notation.set(it.members) {
      <li>
        <span class="math">
          "{editor.notation.span(it.generators)} = {editor.notation.set(it.members)}"
        </span>
        if report.is_normal(it.members) { " " <span class="badge">"normal"</span> }
      </li>
    }
  </ul>
  if report.substructures.size > max_listed {
    <small class="muted">
      "These are the first {max_listed}. The report that you copy out has them all."
    </small>
  }
}

// `lit` is the substructure that has been generated, which stands out along with those inside it.
view Diagram(lattice: Lattice, all: [Substructure], lit: [Element], on.pick: List<Element>) {
  <div
    class="lattice"
    style.min-width="{lattice.across * (editor.names.longest() + 4)}ch"
    style.--levels="{lattice.levels}"
    role="group"
    aria-label="Which contain which"
  >
    <svg viewBox="0 0 100 100" preserveAspectRatio="none" aria-hidden="true">
      for line in lattice.lines key (line.lower, line.upper) {
        <polyline
          class.lit={includes(lit, all[line.upper].members)}
          points={line.points.map(point => "{point.x},{point.y}").join(" ")}
        />
      }
    </svg>
    for at, point in lattice.nodes key at {
      <button
        class="plain node"
        class.lit={includes(lit, all[at].members)}
        aria-pressed={lit == all[at].members}
        data-tip={editor.notation.set(all[at].members)}
        style.left="{point.x}%"
        style.top="{point.y}%"
        on.click={on.pick(all[at].generators)}
      >
        {editor.notation.span(all[at].generators)}
      </button>
    }
  </div>
}

view GeneratorPicker(edit generators: List<Element>) {
  fn toggle(a: Element) {
    if @generators.has(a) { @generators.retain(other => other != a) } else { @generators.push(a) }
  }

  <div class="picker" role="group" aria-label="Generators">
    <span class="caption">"Generate from"</span>
    for a in elements(editor.theory.size) {
      <NameButton
        element={a}
        class="plain token"
        style.--hue="{hue_of(a)}"
        aria-label="Generate from {editor.names.of(a)}"
        aria-pressed={@generators.has(a)}
        on.click={toggle(a)}
      />
    }
  </div>
}
