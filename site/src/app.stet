import ./state/cursor
import ./views/grid { Grid }

view Page() {
  <div class="page">
    <header class="masthead">
      <hgroup>
        <h1>"Group Table Editor"</h1>
        <p>"Type a few products. The laws fill in what they force, and say why."</p>
      </hgroup>
    </header>
    <main class="workbench">
      <section class="table-area" aria-label="Table">
        <Grid/>
        <p class="complaint danger" role="alert">{cursor.complaint}</p>
      </section>
    </main>
  </div>
}
