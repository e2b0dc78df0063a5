// The words above the table that say how far along it is.
import ./algebra/kinds
import ./algebra/laws
import ./findings { Findings }
import ./notation { Notation }
import ./wording

pub fn title(findings: Findings) -> Text {
  claim (result == "This table can't be finished") == (findings.contradiction is not none)
  claim result.starts_with("Complete: ") == (findings.is_full() and findings.can_be_finished())
  claim (result == "Complete: Group" or result == "Complete: Abelian group")
    == (findings.finished() is some(op) and laws.is_group(op))

  if findings.contradiction is not none { return "This table can't be finished" }
  if findings.finished() is some(op) { return "Complete: {kinds.kind_of(op).title}" }
  "{counts(findings)}, {findings.empty_cells().size} empty"
}

pub fn detail(findings: Findings, notation: Notation, is_searching: Bool) -> Text {
  claim if findings.contradiction is none and not findings.is_full() {
    result == outlook(findings, is_searching)
  }

  if findings.contradiction is some(refutation) {
    return "It leads to this: {wording.conflict(notation, refutation)}."
  }

  if findings.finished() is not none { counts(findings) } else { outlook(findings, is_searching) }
}

fn counts(findings: Findings) -> Text {
  "{findings.typed.size} typed, {findings.steps.size} forced"
}

fn outlook(findings: Findings, is_searching: Bool) -> Str {
  claim if result.starts_with("It can be finished") { findings.can_be_finished() }

  // If a forced cell or a contradiction has been missed, the words allow for that.
  claim if not (findings.can_be_finished() and findings.misses_nothing()) {
    result.contains("The search gave up") or (is_searching and result.starts_with("Looking for"))
  }

  if is_searching { return "Looking for more forced cells…" }
  if findings.status() == :open { return "Each empty cell can still go more than one way." }
  if findings.completions.is_empty() {
    return "The search gave up before it could tell if this can be finished."
  }

  "It can be finished. The search gave up on some cells, which may be forced."
}
