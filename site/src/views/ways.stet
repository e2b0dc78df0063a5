// The list of ways to finish the table.
import icons { Icon }
import worker
import widgets/list_keys
import widgets/toasts
import ../algebra/checks
import ../algebra/laws { Law }
import ../algebra/operation { Operation, elements }
import ../algebra/small_groups
import ../finishing
import ../names { Names }
import ../report/formats
import ../report/report
import ../state/cursor
import ../state/editor
import ../state/lister
import ../ways/listing { Listing }
import ../ways/summary
import ./name_tags { NameHeading, NameRow }

pub const ways_id = "ways"

pub view Ways(listing: Listing) {
  live ways = listing.ways()

  <div class="ways" id={ways_id} tabindex="-1">
    <header>
      <div>
        <h2>"Ways to finish the table"</h2>
        <p role="status">{summary.line(listing)}</p>
      </div>
      if listing.progress == :searching {
        <span class="spinner"></span>
        <button on.click={lister.stop()}><Icon name={icons.square}/>"Stop"</button>
      }
      <CopyButton listing={listing}/>
    </header>
    <Marks/>
    if @ways.size > 1 {
      <p class="hint muted">
        "The arrow keys, "
        <kbd>"Home"</kbd>
        " and "
        <kbd>"End"</kbd>
        " go from one way's button to another."
      </p>
    }
    <ol style.--size="{editor.theory.size}" style.--longest="{editor.names.longest()}">
      for at, way in @ways key way.products {
        <Way
          op={way}
          at={at}
          must_fail={listing.question.must_fail}
          on.key={if move_from(at, @ways.size, value) { value.prevent_default() }}
        />
      }
    </ol>
  </div>
}

// Returns whether the key meant anything.
fn move_from(at: Size, count: Size, key: KeyEvent) -> Bool {
  if key.alt or key.ctrl or key.meta { return false }
  move =
    list_keys.move_for(key.key, :column) else list_keys.move_for(key.key, :row) else return false
  next = list_keys.item_after(move, at, count, :stop, _ => true) else return false
  Window.focus("use-way-{next}")
  Window.scroll_into_view("way-{next}")
  true
}

data Written { listing: Listing, names: Names, text: Text }

view CopyButton(listing: Listing) {
  // A browser only copies soon after a press, and a long list can take seconds to write. So text
  // that's refused is kept for the next press.
  var refused: Written? = none

  // The list may have been narrowed since an earlier press, so the latest one wins.
  action copy_list() {
    restart if running

    (asked, names) = (listing, editor.names)
    text = if @refused is some(it) and it.listing == asked and it.names == names {
      it.text
    } else {
      (await worker.run(() => formats.write_list(asked, names)))
        else formats.write_list(asked, names)
    }

    if await Clipboard.write(text) {
      @refused = none
      toasts.show("Copied {asked.ways().size.with_noun("way", "ways")}.", kind: :success)
    } else {
      @refused = Written { listing: asked, names, text }
      toasts.show("The browser wouldn't copy the list. Try once more.", kind: :error)
    }
  }

  <button aria-busy={copy_list.running} on.click={copy_list()}>
    <Icon name={icons.clipboard_copy}/>"Copy the list"
  </button>
}

view Marks() {
  <fieldset>
    <legend class="caption">"Must fail"</legend>
    <div class="marks">
      for law in Law.all {
        <label class.muted={editor.theory.requires(law)}>
          <input
            type="checkbox"
            aria-label="{law.title} must fail"
            disabled={editor.theory.requires(law)}
            checked={lister.marked.has(law)}
            on.change={lister.mark(law, checked)}
          />
          {law.title}
        </label>
      }
    </div>
  </fieldset>
}

view Way(op: Operation, at: Size, must_fail: [Law], on.key: KeyEvent) {
  live title = report.title_of(op)
  live holding = Law.all.filter(law => checks.holds(op, law))

  <li class="way" id="way-{at}">
    <small class="place muted" aria-hidden="true">"{at + 1}"</small>
    <hgroup id="title-of-way-{at}">
      <h3>{@title}</h3>
      if small_groups.identify(op) is some(group) { <p>{group.id(op.size)}</p> }
    </hgroup>
    <div class="products"><Products op={op} title={@title}/></div>
    <p class="holding">
      if @holding.is_empty() {
        "None of the eight laws holds."
      } else {
        <b>"Holds: "</b>
        {@holding.map(law => Text(law.title)).join(", ")}
      }
    </p>
    for law in must_fail {
      if report.objection_to(op, editor.notation, law) is some(reason) {
        <p class="failing"><b>"{law.title} fails: "</b><span class="math">{reason}</span></p>
      }
    }
    <button
      id="use-way-{at}"
      aria-describedby="title-of-way-{at}"
      on.click={use(op)}
      on.keydown={on.key(event)}
    >
      "Use this one"
    </button>
  </li>
}

view Products(op: Operation, title: Str) {
  <table aria-label={title}>
    <thead>
      <tr>
        <th aria-label="Row times column">"·"</th>
        for column in elements(op.size) {
          <NameHeading element={column} scope="col"/>
        }
      </tr>
    </thead>
    <tbody>
      for row in elements(op.size) { <NameRow row={row} products={op.row(row)}/> }
    </tbody>
  </table>
}

fn use(op: Operation) {
  found = editor.found
  editor.change(sheet => finishing.finish_as(edit sheet, found, op, editor.quick_effort))
  Window.focus(cursor.grid_id)
}
