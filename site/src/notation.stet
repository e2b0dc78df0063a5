// How products, sets and lists of elements are written.
import ./algebra/operation { Cell, Element, Fact }
import ./direction
import ./names { Names }

pub type Notation { symbols: List<Text> }

// For text that's drawn on the page. Invisible marks keep it in order, whatever the names.
pub fn Notation.for_screen(names: Names) -> Notation {
  Notation { symbols: names.all.map(name => direction.isolate(name)) }
}

// For text that's exported or read aloud, which has the names just as they're spelled.
pub fn Notation.plain(names: Names) -> Notation { Notation { symbols: names.all } }

pub fn Notation.of(self, a: Element) -> Str { @symbols[a] }

pub fn Notation.pair(self, a: Element, b: Element) -> Text { "{@of(a)}·{@of(b)}" }

pub fn Notation.cell(self, cell: Cell) -> Text { @pair(cell.row, cell.column) }

pub fn Notation.fact(self, fact: Fact) -> Text { "{@cell(fact.cell())} = {@of(fact.product)}" }

pub fn Notation.list(self, members: [Element]) -> Text { members.map(a => @of(a)).join(", ") }

pub fn Notation.set(self, members: [Element]) -> Text { "\{{@list(members)}}" }

pub fn Notation.span(self, generators: [Element]) -> Text { "⟨{@list(generators)}⟩" }

pub fn Notation.alternatives(self, members: [Element]) -> Text {
  if members.size < 2 { return @list(members) }
  last = members.size - 1
  "{@list(members[..last])} or {@of(members[last])}"
}

pub fn Notation.grouped_left(self, a: Element, b: Element, c: Element) -> Text {
  "({@pair(a, b)})·{@of(c)}"
}

pub fn Notation.grouped_right(self, a: Element, b: Element, c: Element) -> Text {
  "{@of(a)}·({@pair(b, c)})"
}

pub fn Notation.distributed(self, a: Element, b: Element, c: Element) -> Text {
  "({@pair(a, c)})·({@pair(b, c)})"
}

pub fn Notation.unequal_groupings(
  self,
  a: Element,
  b: Element,
  c: Element,
  left: Element,
  right: Element,
) -> Text {
  "{@grouped_left(a, b, c)} = {@of(left)}, but {@grouped_right(a, b, c)} = {@of(right)}"
}
