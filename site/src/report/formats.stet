// Writes a report out, for a person to read or for a test suite to load.
import json
import ../algebra/checks
import ../algebra/laws { Law }
import ../algebra/operation { Element, Operation, elements }
import ../names { Names }
import ../notation { Notation }
import ../ways/listing { Listing }
import ./report { Report }

pub table Format | title: Str | file: Str {
  text           | "Text"     | "report.txt"
  json           | "JSON"     | "structure.json"
  python         | "Python"   | "structure.py"
  gap            | "GAP"      | "structure.g"
}

table Dialect | yes: Str | no: Str | nothing: Str {
  json        | "true"   | "false" | "null"
  python      | "True"   | "False" | "None"
}

pub fn write(format: Format, report: Report, names: Names) -> Text {
  match format {
    :text => as_text(report, names)
    :json => as_record(report, names, :json)
    :python => "# An element is its position in \"elements\", from 0.\nstructure = "
      + as_record(report, names, :python)
    :gap => as_gap(report, names)
  }
}

// A list of ways, as JSON.
pub fn write_list(listing: Listing, names: Names) -> Text {
  marked = listing.question.must_fail.map(law => json.quote(law.name))
  reports = listing.ways().map(way => write(:json, Report(way), names))
  fields = [
    field("complete", "{listing.progress == :all_found}"),
    field("must_fail", "[{marked.join(", ")}]"),
    field("structures", if reports.is_empty() { "[]" } else { block("[", reports, "]") }),
  ]

  block("\{", fields, "}")
}

fn as_text(report: Report, names: Names) -> Text {
  notation = Notation.plain(names)
  var lines: List<Text> = [report.title()]
  if report.small_group_id() is some(id) { lines.push(id) }
  lines += [report.verdict(notation), ""]
  lines += table_lines(report.op, names)
  lines += [
    "",
    "Identity: {report.identity_in_words(notation)}",
    "Generated by: {notation.list(report.generators())}",
    "Center: {notation.set(report.center)}",
    "",
    "Laws",
  ]

  for law in Law.all {
    verdict = if report.objection(notation, law) is some(reason) { "no: {reason}" } else { "yes" }
    lines.push("  {law.title}? {verdict}")
  }

  lines += ["", "Elements"]
  for it in report.profiles {
    inverse = if it.inverses.is_empty() {
      "no inverse"
    } else {
      "inverse {notation.alternatives(it.inverses)}"
    }

    lines.push(
      "  {notation.of(it.element)}: order {it.order()}, {inverse}, generates {notation.set(it.generates)}"
    )
  }

  lines += ["", report.substructures_title()]
  for it in report.substructures {
    note = if report.is_normal(it.members) { ", normal" } else { "" }
    lines.push("  {notation.span(it.generators)} = {notation.set(it.members)}{note}")
  }

  lines.join("\n")
}

fn table_lines(op: Operation, names: Names) -> List<Text> {
  width = names.longest()
  var lines: List<Text> = [
    table_line(names, "·", elements(op.size)),
    "{"-".repeat(width + 1)}+{"-".repeat((width + 1) * op.size)}",
  ]

  for a in 0..op.size { lines.push(table_line(names, names.of(a), op.row(a))) }
  lines
}

fn table_line(names: Names, heading: Str, products: [Element]) -> Text {
  width = names.longest()
  "{heading.pad_start(width)} | {products.map(a => names.of(a).pad_start(width)).join(" ")}"
}

// This is laid out by hand so that each row of the table stays on one line.
fn as_record(report: Report, names: Names, dialect: Dialect) -> Text {
  op = report.op
  verdicts = Law.all.map(
    law => field(law.name, if checks.holds(op, law) { dialect.yes } else { dialect.no })
  )
  fields = [
    field("name", json.quote(report.title())),
    field("is_group", if report.kind.is_group() { dialect.yes } else { dialect.no }),
    field(
      "small_group_id",
      report.group.map(it => "[{op.size}, {it.number}]") else dialect.nothing,
    ),
    field("elements", quoted(names)),
    field("table", block("[", elements(op.size).map(a => numbers(op.row(a))), "]")),
    field("laws", block("\{", verdicts, "}")),
    field("identity", report.identity.map(e => "{e}") else dialect.nothing),
    field("inverses", "[{report.profiles.map(it => numbers(it.inverses)).join(", ")}]"),
    field("orders", orders(report)),
    field("generated_by_each", block("[", report.profiles.map(it => numbers(it.generates)), "]")),
    field("generators", numbers(report.generators())),
    field("center", numbers(report.center)),
    field("substructures", block("[", report.substructures.map(it => numbers(it.members)), "]")),
  ]

  block("\{", fields, "}")
}

fn as_gap(report: Report, names: Names) -> Text {
  op = report.op
  maker = if report.kind.is_group() { "Group" } else { "Magma" }
  lines: List<Text> = [
    "# {report.title()}. An element is its position in names, from 1.",
    "names := {quoted(names)};;",
    "table := {block("[", elements(op.size).map(a => numbers(op.row(a), from: 1)), "]")};;",
    "structure := {maker}ByMultiplicationTable(table);;",
    "identity := {report.identity.map(e => "{e + 1}") else "fail"};;",
    "inverses := [{report.profiles.map(it => numbers(it.inverses, from: 1)).join(", ")}];;",
    "orders := {orders(report)};;",
    "substructures := {block("[", report.substructures.map(it => numbers(it.members, from: 1)), "]")};;",
  ]

  lines.join("\n")
}

fn field(name: Str, value: Str) -> Text { "\"{name}\": {value}" }

fn block(open: Str, items: [Text], close: Str) -> Text {
  "{open}\n  {items.join(",\n").replace("\n", "\n  ")}\n{close}"
}

fn numbers(members: [Element], from: Int = 0) -> Text {
  "[{members.map(a => "{a + from}").join(", ")}]"
}

fn orders(report: Report) -> Text { "[{report.profiles.map(it => "{it.order()}").join(", ")}]" }

fn quoted(names: Names) -> Text { "[{names.all.map(name => json.quote(name)).join(", ")}]" }
