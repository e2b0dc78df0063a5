// The report on a finished table.
import fields
import icons { Icon }
import extra/code_view
import extra/data_table
import widgets/tabs
import ../algebra/laws { Law }
import ../algebra/operation { Operation }
import ../report/formats { Format }
import ../report/report { Report }
import ../state/editor
import ./subsets { Subsets }

pub const report_id = "report"

pub view Results(op: Operation) {
  live report = Report(op)

  <div class="results" id={report_id}>
    <header>
      <hgroup>
        <h2>{@report.title()}</h2>
        <p class="math verdict">{@report.verdict(editor.notation)}</p>
      </hgroup>
      <Summary report={@report}/>
    </header>
    <section><h3>"Elements"</h3><Elements report={@report}/></section>
    <section>
      <h3>{@report.substructures_title()}</h3><Subsets key={op.size} report={@report}/>
    </section>
    <section><h3>"Every law, ticked or not"</h3><LawVerdicts report={@report}/></section>
    <section><h3>"Copy it out"</h3><Export report={@report}/></section>
  </div>
}

view Summary(report: Report) {
  <dl class="summary">
    <div><dt>"Identity"</dt><dd>{report.identity_in_words(editor.notation)}</dd></div>
    <div><dt>"Generated by"</dt><dd>{editor.notation.list(report.generators())}</dd></div>
    <div><dt>"Center"</dt><dd>{editor.notation.set(report.center)}</dd></div>
    if report.small_group_id() is some(id) { <div><dt>"In GAP"</dt><dd>{id}</dd></div> }
  </dl>
}

pub data ElementRow { name: Text, inverse: Text, order: Int, generates: Text }
pub ElementRow is fields.Fields

view Elements(report: Report) {
  live rows = report.profiles.map(it => ElementRow {
    name: editor.notation.of(it.element),
    inverse: if it.inverses.is_empty() { "no inverse" } else { editor.notation.list(it.inverses) },
    order: it.order(),
    generates: editor.notation.set(it.generates),
  })

  live columns = [
    data_table.column("name", "Element"),
    data_table.column("inverse", "Inverse", sortable: false, cell_class: "wrap"),
    data_table.column("order", "Order"),
    data_table.column("generates", "Generates", sortable: false, cell_class: "wrap"),
  ]
  live table = data_table.table(@rows, row => row.name, @columns)

  <data_table.Table table={@table} label="Elements" cards={false} id="profiles"/>
  if not report.kind.is_group() {
    <small class="muted">
      "An element's order is the size of the closed subset that it generates."
    </small>
  }
}

view LawVerdicts(report: Report) {
  <ul class="verdicts">
    for law in Law.all {
      <li>
        if report.objection(editor.notation, law) is some(reason) {
          <span class="muted" role="img" aria-label="Fails"><Icon name={icons.x}/></span>
          <span class="muted">{law.title}</span>
          <span class="math objection">{reason}</span>
        } else {
          <span class="success" role="img" aria-label="Holds"><Icon name={icons.check}/></span>
          <b>{law.title}</b>
          <span class="success">"holds"</span>
        }
      </li>
    }
  </ul>
}

// This is kept outside the view so that it lasts from one finished table to the next.
var format = Format.text

view Export(report: Report) {
  <tabs.Tabs
    id="format"
    aria-label="Format"
    items={Format.all}
    selected={@format}
    on.select={@format = value}
  >
    view label(it) { {it.title} }
  </tabs.Tabs>
  <tabs.Panel id="format">
    <code_view.Code
      text={formats.write(@format, report, editor.names)}
      title={@format.file}
      line_numbers={false}
    />
  </tabs.Panel>
}
