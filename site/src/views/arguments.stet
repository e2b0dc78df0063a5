// Steps and cases, which can nest inside each other to any depth.
import ../logic/argument { Case, Refutation, Split, Step }
import ../logic/choice { Choice }
import ../state/editor
import ../wording

// The products that need no premises would each take two dull lines, so they share the first one.
pub view Steps(steps: [Step]) {
  live axioms = steps.filter(step => step.is_axiom())

  <ol class="steps">
    if not @axioms.is_empty() {
      <li>
        <div class="claim">
          for at, step in @axioms key at {
            <b class="math">
              {editor.notation.fact(step.fact)} if at + 1 < @axioms.size { "," }
            </b>
          }
          for rule in Set.of(@axioms.map(step => Text(wording.rule(step)))) {
            <small class="muted">{rule}</small>
          }
        </div>
      </li>
    }
    for step in steps key (step.fact.row, step.fact.column, step.fact.product) {
      if step.is_axiom() { continue }
      <li>
        <div class="claim">
          <b class="math">{editor.notation.fact(step.fact)}</b>
          <small class="muted">{wording.rule(step)}</small>
        </div>
        if step.reason is :last_option(_, split) {
          <Fold summary={wording.working(editor.notation, step)}><Cases split={split}/></Fold>
        } else {
          <p class="math working">{wording.working(editor.notation, step)}</p>
        }
      </li>
    }
  </ol>
}

pub view Cases(split: Split) {
  <ul class="cases">
    for case in split.cases key case.option {
      <li><CaseLine choice={split.choice} case={case}/></li>
    }
  </ul>
}

view CaseLine(choice: Choice, case: Case) {
  live summary = wording.case_summary(editor.notation, choice, case)

  if case.refutation.is_immediate() {
    <p class="math working">{@summary}</p>
  } else {
    <Fold summary={@summary}><Argument refutation={case.refutation}/></Fold>
  }
}

// How a refutation gets to its conflict. The caller says what that conflict is.
pub view Argument(refutation: Refutation) {
  if not refutation.steps.is_empty() { <Steps steps={refutation.steps}/> }
  if refutation.conflict is :no_option(split) {
    <p class="math working">
      "{wording.question(editor.notation, split.choice)} Every option fails."
    </p>
    <Cases split={split}/>
  }
}

// An argument can have thousands of lines, so what's folded away isn't drawn.
pub view Fold(summary: Str, children: view()) {
  var is_open = false

  <button
    class="plain math working fold"
    aria-expanded={@is_open}
    on.click={@is_open = not @is_open}
  >
    {summary}
  </button>
  if @is_open { <div class="unfolded">children()</div> }
}
