// What the elements are called, and how products are written with those names.
import unicode
import ./algebra/operation { Cell, Element, Fact }

// This is enough for a cycle such as (123), and still fits in a cell of the largest table.
pub const max_length = 5

pub const usual: List<Text> = ["e", "a", "b", "c", "d", "f", "g", "h", "i", "j", "k", "m"]

// These would be ambiguous in an equation, a pasted table or an exported string.
const reserved = `,·=?."\{}[]|`

pub type Problem = too_long(Text) | reserved_character(Text) | repeated(Text)

pub fn problem_with(names: [Text]) -> Problem? {
  if problem_with_spelling(names) is some(problem) { return problem }
  looks = names.map(name => look_of(name))
  for at, look in looks {
    // A name that began with an accent would put it on whatever came before.
    first = look.chars.list().first() else return :reserved_character(names[at])
    if unicode.mark_category(first) is not none { return :reserved_character(names[at]) }
    if looks[..at].has(look) { return :repeated(names[at]) }
  }

  none
}

// What shows of a name. U+2800 is Braille's blank.
pub fn look_of(name: Str) -> Text {
  var shown = ""
  for c in name.chars {
    if not unicode.is_default_ignorable(c) and c != '\u{2800}' { shown.push_char(c) }
  }

  unicode.nfc(shown)
}

pub fn problem_with_spelling(names: [Text]) -> Problem? {
  for at, name in names {
    if not 1 <= name.char_count() <= max_length { return :too_long(name) }
    for c in name.chars {
      if c.is_space() or not unicode.is_printable(c) or reserved.contains("{c}") {
        return :reserved_character(name)
      }
    }

    if names[..at].has(name) { return :repeated(name) }
  }

  none
}

pub fn Problem.message(self) -> Text {
  match self {
    :too_long(name) => "“{name}” is too long. A name can have up to {max_length} characters."
    :reserved_character(name) =>
      "“{name}” can't be a name. Leave out invisible characters and {reserved}"
    :repeated(name) => "Two elements are called “{name}”."
  }
}

// Splits at spaces and commas.
pub fn words_in(text: Str) -> List<Text> {
  text.replace(",", " ").words().list().map(word => Text(word))
}

// Unicode sets these ranges aside for such scripts, and for their digits.
fn is_right_to_left(c: Char) -> Bool {
  c is '\u{590}'..='\u{8ff}' | '\u{fb1d}'..='\u{fdff}' | '\u{fe70}'..='\u{feff}'
    | '\u{10800}'..='\u{10fff}' | '\u{1e800}'..='\u{1efff}'
}

// The cases are the values of HTML's `dir`, and each has the invisible mark that opens such text.
pub table Direction | mark: Str {
  ltr               | "\u{2066}"
  rtl               | "\u{2067}"
}

// A name that has letters of both kinds goes from the left. If its first letter decided, two names
// with the same pair of letters, in opposite orders, would be drawn alike.
pub fn direction_of(name: Str) -> Direction {
  letters = name.chars.list().filter(c => unicode.is_letter(c))
  if not letters.is_empty() and letters.all(c => is_right_to_left(c)) { :rtl } else { :ltr }
}

// A browser would take a run of right-to-left names for one phrase, and draw x·y as y·x. These
// marks keep a name's direction to itself, and can't be part of a name.
pub fn isolate(name: Str) -> Text {
  if not name.chars.list().any(c => is_right_to_left(c)) { return name }
  "{direction_of(name).mark}{name}\u{2069}"
}

pub data Names { all: List<Text> }

pub fn Names.of(self, a: Element) -> Str { @all[a] }

pub fn Names.find(self, name: Str) -> Element? { Element.of(try @all.find_where(it => it == name)) }

pub fn Names.starting_with(self, start: Str) -> List<Element> {
  operation.elements(@all.size).filter(a => @of(a).starts_with(start))
}

pub fn Names.longest(self) -> Int { @all.map(name => name.char_count()).max() else 0 }

pub fn Names.pair(self, a: Element, b: Element) -> Text { "{@of(a)}·{@of(b)}" }

pub fn Names.cell(self, cell: Cell) -> Text { @pair(cell.row, cell.column) }

pub fn Names.fact(self, fact: Fact) -> Text { "{@cell(fact.cell())} = {@of(fact.product)}" }

pub fn Names.list(self, members: [Element]) -> Text { members.map(a => @of(a)).join(", ") }

pub fn Names.set(self, members: [Element]) -> Text { "\{{@list(members)}}" }

pub fn Names.span(self, generators: [Element]) -> Text { "⟨{@list(generators)}⟩" }

pub fn Names.alternatives(self, members: [Element]) -> Text {
  if members.size < 2 { return @list(members) }
  last = members.size - 1
  "{@list(members[..last])} or {@of(members[last])}"
}

pub fn Names.grouped_left(self, a: Element, b: Element, c: Element) -> Text {
  "({@pair(a, b)})·{@of(c)}"
}

pub fn Names.grouped_right(self, a: Element, b: Element, c: Element) -> Text {
  "{@of(a)}·({@pair(b, c)})"
}

pub fn Names.distributed(self, a: Element, b: Element, c: Element) -> Text {
  "({@pair(a, c)})·({@pair(b, c)})"
}

pub fn Names.unequal_groupings(
  self,
  a: Element,
  b: Element,
  c: Element,
  left: Element,
  right: Element,
) -> Text {
  "{@grouped_left(a, b, c)} = {@of(left)}, but {@grouped_right(a, b, c)} = {@of(right)}"
}
