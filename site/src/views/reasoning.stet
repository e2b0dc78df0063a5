// The panel that explains the selected cell, or else the contradiction.
import widgets/tabs
import ../algebra/operation { Cell, Fact }
import ../logic/argument { Case, Refutation, Split, Step }
import ../state/cursor
import ../state/editor
import ../wording
import ./arguments { Argument, Cases, Steps }
import ./tokens { FactButtons }

type Tab = cell | deductions

pub view Reasoning() {
  var tab = Tab.cell

  if editor.found.contradiction is some(refutation) {
    <Contradiction refutation={refutation}/>
  } else {
    <tabs.Tabs
      id="reasoning"
      aria-label="Reasoning"
      items={Tab.all}
      selected={@tab}
      on.select={@tab = value}
    >
      view label(it) {
        if it == :cell { "This cell" } else { "All deductions" }
      }
    </tabs.Tabs>
    <tabs.Panel id="reasoning" class="explanation">
      if @tab == :cell {
        <SelectedCell key={(cursor.cell.row, cursor.cell.column)}/>
      } else {
        <AllDeductions/>
      }
    </tabs.Panel>
  }
}

view SelectedCell() {
  if editor.current.typed_at(cursor.cell) is some(fact) {
    <TypedCell fact={fact}/>
  } else if editor.found.step_at(cursor.cell) is some(step) {
    <DeducedCell step={step}/>
  } else {
    <EmptyCell cell={cursor.cell}/>
  }
}

view TypedCell(fact: Fact) {
  live built = editor.found.built_on(fact)

  <header><h2>{editor.notation.fact(fact)}</h2><span class="badge">"typed"</span></header>
  if @built.is_empty() {
    <p class="muted">"No deduction uses this cell."</p>
  } else {
    <h3 class="caption">
      "Used in {@built.size.with_noun("deduction", "deductions")}, outlined in the table"
    </h3>
    <FactButtons facts={@built}/>
  }
}

view DeducedCell(step: Step) {
  live derivation = editor.found.derivation(step.fact)

  <header>
    <h2>{editor.notation.fact(step.fact)}</h2>
    <span class="badge primary">"forced by {wording.rule(step)}"</span>
  </header>
  <p class="math lead">{wording.working(editor.notation, step)}</p>
  if step.reason is :last_option(_, split) { <Cases split={split}/> }
  if not step.premises.is_empty() {
    <h3 class="caption">"This uses the outlined cells"</h3>
    <FactButtons facts={step.premises}/>
  }
  if @derivation.steps.size > 1 {
    <h3 class="caption">
      if @derivation.typed.is_empty() {
        "In full, from the laws alone"
      } else {
        "In full, from these typed cells"
      }
    </h3>
    <FactButtons facts={@derivation.typed}/>
    <Steps steps={@derivation.steps}/>
  }
}

view EmptyCell(cell: Cell) {
  live all = operation.elements(editor.theory.size)
  live possible = @all.filter(a => cursor.prospects.get(a) is some(:possible))
  live unsettled = @all.filter(a => cursor.prospects.get(a) is some(:unsettled))
  live cases = @all.filter_map(option => {
    some(:ruled_out(refutation)) = cursor.prospects.get(option) else return none
    some(Case { option, twins: [], refutation })
  })

  <header><h2>"{editor.notation.cell(cell)} = ?"</h2><span class="badge">"empty"</span></header>
  if not @possible.is_empty() {
    <p class="math lead">"It can be {editor.notation.alternatives(@possible)}."</p>
  }
  if not @unsettled.is_empty() {
    <p class="math">
      "A quick search couldn't tell whether it can be {editor.notation.alternatives(@unsettled)}."
    </p>
  }
  if not @cases.is_empty() {
    <h3 class="caption">"Ruled out"</h3>
    <Cases split={Split { choice: :product(cell), cases: @cases }}/>
  }
}

view AllDeductions() {
  if editor.found.steps.is_empty() {
    <p class="muted">"Nothing has been deduced yet. Type a product, or tick a law."</p>
  } else {
    <Steps steps={editor.found.steps}/>
  }
}

table blame(typed_cells: Size) -> Str {
  0    => "No table of this size obeys these laws"
  1    => "This typed cell breaks the laws"
  else => "These typed cells can't all stay"
}

view Contradiction(refutation: Refutation) {
  <div class="explanation contradiction">
    <header><h2 class="danger">"Contradiction"</h2></header>
    <h3 class="caption">{blame(refutation.premises.size)}</h3>
    <FactButtons facts={refutation.premises}/>
    if not refutation.is_immediate() { <h3 class="caption">"Here is why"</h3> }
    <Argument refutation={refutation}/>
    <p class="math lead">"So {wording.conflict(editor.notation, refutation)}."</p>
    <p class="muted">
      if refutation.premises.is_empty() {
        "To go on, untick a law or change the size."
      } else {
        "To go on, change a cell that's ringed in red, or untick a law."
      }
    </p>
  </div>
}
