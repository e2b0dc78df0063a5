// The panel that chooses the elements and the laws.
import icons { Icon }
import widgets/dialog
import widgets/menus
import widgets/toasts
import ../algebra/kinds { Kind }
import ../algebra/laws { Law }
import ../algebra/operation { Element, TableSize, elements, max_size }
import ../logic/theory { Theory }
import ../names
import ../state/editor
import ./name_tags { NameOption }

pub view Setup() {
  <Elements/>
  <Laws/>
}

view Elements() {
  var is_renaming = false
  live size = editor.theory.size

  <section>
    <header>
      <h2>"Elements"</h2>
      <button class="small ghost" on.click={@is_renaming = true}>
        <Icon name={icons.pencil}/>"Rename"
      </button>
    </header>
    <div class="stepper">
      <button
        class="icon"
        aria-label="Remove the last element"
        disabled={@size == 1}
        on.click={resize(@size - 1)}
      >
        <Icon name={icons.minus}/>
      </button>
      <output>{@size.with_noun("element", "elements")}</output>
      <button
        class="icon"
        aria-label="Add an element"
        disabled={@size == max_size}
        on.click={resize(@size + 1)}
      >
        <Icon name={icons.plus}/>
      </button>
    </div>
    if @is_renaming { <RenameDialog on.close={@is_renaming = false}/> }
  </section>
}

fn resize(size: TableSize) {
  lost = editor.typed.count(fact => not fact.fits(size))
  editor.change(sheet => sheet.resize(size))
  if lost > 0 {
    toasts.show("That also cleared {lost.with_noun("typed cell", "typed cells")}. You can undo it.")
  }
}

view RenameDialog(on.close) {
  var text = editor.names.all.join(" ")
  live words = names.words_in(@text)
  live problem: Text? = if @words.size == editor.theory.size {
    names.problem_with(@words)?.message()
  } else {
    "Give {editor.theory.size.with_noun("name", "names")}. So far you have {@words.size}."
  }

  fn save() {
    if @problem is not none { return }
    labels = @words
    editor.change(sheet => sheet.rename(labels))
    on.close()
  }

  <dialog.Dialog aria-label="Rename the elements" on.close={on.close()}>
    <h2>"Rename the elements"</h2>
    <form on.submit={save()}>
      <label>
        "Names, in order, with spaces between"
        <input
          value={edit @text}
          autofocus
          autocapitalize="off"
          autocomplete="off"
          spellcheck="false"
        />
      </label>
      <p class="danger" role="status">{@problem else ""}</p>
      <footer>
        <button type="button" on.click={on.close()}>"Cancel"</button>
        <button class="primary" disabled={@problem is not none}>"Save names"</button>
      </footer>
    </form>
  </dialog.Dialog>
}

view Laws() {
  live kind = Kind.all.first_where(kind => asks_for(editor.theory, kind))

  <section>
    <header>
      <h2>"Laws"</h2>
      <menus.Menu id="presets" class="small" popup_label="Tick the laws of a kind of structure">
        view label() {
          {@kind?.title else "Custom"} <Icon name={icons.chevron_down}/>
        }
        for preset in Kind.all {
          <menus.RadioItem
            checked={preset == @kind}
            on.click={editor.change(sheet => sheet.set_laws(kinds.laws_of(preset)))}
          >
            {preset.title}
          </menus.RadioItem>
        }
      </menus.Menu>
    </header>
    <div class="laws">
      for law in Law.all { <LawRow law={law}/> }
    </div>
  </section>
}

fn asks_for(theory: Theory, kind: Kind) -> Bool {
  preset = Theory { ..theory, ticked: kinds.laws_of(kind) }
  Law.all.all(law => theory.requires(law) == preset.requires(law))
}

view LawRow(law: Law) {
  live is_ticked = editor.theory.ticked.has(law)
  live is_required = editor.theory.requires(law)

  <div class="law" class.required={@is_required}>
    <label>
      <input
        type="checkbox"
        aria-label={law.title}
        checked={@is_ticked}
        on.change={editor.change(sheet => sheet.tick(law, checked))}
      />
      <span>
        <b>{law.title}</b>
        if @is_required and not @is_ticked { <span class="badge">"implied"</span> }
        <small>{law.formula}</small>
      </span>
    </label>
    if law == :identity and @is_required {
      <select
        aria-label="Which element is the identity"
        value={editor.theory.identity}
        on.change={set_identity(value)}
      >
        for a in elements(editor.theory.size) {
          <NameOption element={a}/>
        }
      </select>
    }
  </div>
}

fn set_identity(identity: Element) { editor.change(sheet => sheet.set_identity(identity)) }
