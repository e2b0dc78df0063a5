// A finished table's substructures.
import ../report/report { Report }
import ../state/editor

// No group that fits has more subgroups than this.
const max_listed = 16

pub view Subsets(report: Report) {
  live listed = report.substructures[..min(max_listed, report.substructures.size)]

  <ul class="subsets">
    for it in @listed key editor.labels.set(it.members) {
      <li>
        <span class="math">
          "{editor.labels.span(it.generators)} = {editor.labels.set(it.members)}"
        </span>
        if report.is_normal(it.members) { " " <span class="badge">"normal"</span> }
      </li>
    }
  </ul>
  if report.substructures.size > max_listed {
    <small class="muted">
      "These are the first {max_listed}. The report that you copy out has them all."
    </small>
  }
}
