// What the elements are called, and which names are allowed.
import unicode
import ./algebra/operation { Element }

// This is enough for a cycle such as (123), and still fits in a cell of the largest table.
pub const max_length = 5

pub const usual: List<Text> = ["e", "a", "b", "c", "d", "f", "g", "h", "i", "j", "k", "m"]

// These would be ambiguous in an equation, a pasted table or an exported string.
const reserved = `,·=?."\{}[]|`

pub type Problem = too_long(Text) | reserved_character(Text) | repeated(Text)

pub fn problem_with(names: [Text]) -> Problem? {
  if problem_with_spelling(names) is some(problem) { return problem }
  looks = names.map(name => look_of(name))
  for at, look in looks {
    // A name that began with an accent would put it on whatever came before.
    first = look.chars.list().first() else return :reserved_character(names[at])
    if unicode.mark_category(first) is not none { return :reserved_character(names[at]) }
    if looks[..at].has(look) { return :repeated(names[at]) }
  }

  none
}

// What shows of a name. U+2800 is Braille's blank.
pub fn look_of(name: Str) -> Text {
  var shown = ""
  for c in name.chars {
    if not unicode.is_default_ignorable(c) and c != '\u{2800}' { shown.push_char(c) }
  }

  unicode.nfc(shown)
}

pub fn problem_with_spelling(names: [Text]) -> Problem? {
  for at, name in names {
    if not 1 <= name.char_count() <= max_length { return :too_long(name) }
    for c in name.chars {
      if c.is_space() or not unicode.is_printable(c) or reserved.contains("{c}") {
        return :reserved_character(name)
      }
    }

    if names[..at].has(name) { return :repeated(name) }
  }

  none
}

pub fn Problem.message(self) -> Text {
  match self {
    :too_long(name) => "“{name}” is too long. A name can have up to {max_length} characters."
    :reserved_character(name) =>
      "“{name}” can't be a name. Leave out invisible characters and {reserved}"
    :repeated(name) => "Two elements are called “{name}”."
  }
}

// Splits at spaces and commas.
pub fn words_in(text: Str) -> List<Text> {
  text.replace(",", " ").words().list().map(word => Text(word))
}

// The names as they're typed, saved, pasted and exported. To write them in a sentence or a product,
// use a Notation.
pub data Names { all: List<Text> }

pub fn Names.of(self, a: Element) -> Str { @all[a] }

pub fn Names.find(self, name: Str) -> Element? { Element.of(try @all.find_where(it => it == name)) }

pub fn Names.starting_with(self, start: Str) -> List<Element> {
  operation.elements(@all.size).filter(a => @of(a).starts_with(start))
}

pub fn Names.longest(self) -> Int { @all.map(name => name.char_count()).max() else 0 }
