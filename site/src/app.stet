import widgets/dialog
import widgets/toasts
import widgets/tooltips
import ./state/cursor
import ./state/editor
import ./state/lister
import ./views/grid { Grid }
import ./views/keypad { Keypad }
import ./views/reasoning { Reasoning }
import ./views/results { Results }
import ./views/setup { Setup }
import ./views/status { Status }
import ./views/toolbar { Toolbar }
import ./views/ways { Ways }

view Page() {
  <div
    class="page"
    on.keydown={toolbar.press(event)}
    on.paste={if not event.in_text_field { cursor.paste(event.text) }}
  >
    <header class="masthead">
      <hgroup>
        <h1>"Group Table Editor"</h1>
        <p>"Type a few products. The laws fill in what they force, and say why."</p>
      </hgroup>
      <Toolbar/>
    </header>
    <main class="workbench">
      <aside class="setup" aria-label="Elements and laws"><Setup/></aside>
      <section class="table-area" aria-label="Table">
        <Status/>
        <Grid/>
        <Keypad/>
      </section>
      <section class="reasoning card" aria-label="Reasoning"><Reasoning/></section>
      if editor.found.finished() is some(op) {
        <section class="report card" aria-label="Report"><Results op={op}/></section>
      }
      if lister.shown is some(listing) {
        <section class="list-area card" aria-label="Ways to finish the table">
          <Ways listing={listing}/>
        </section>
      }
    </main>
    <dialog.ConfirmDialog/>
    <toasts.ToastList/>
    <tooltips.Tooltips/>
  </div>
}
