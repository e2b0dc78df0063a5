// Which way a name is drawn, since some scripts are written from right to left.
import unicode

// Unicode sets these ranges aside for such scripts, and for their digits.
fn is_right_to_left(c: Char) -> Bool {
  c is '\u{590}'..='\u{8ff}' | '\u{fb1d}'..='\u{fdff}' | '\u{fe70}'..='\u{feff}'
    | '\u{10800}'..='\u{10fff}' | '\u{1e800}'..='\u{1efff}'
}

// The cases are the values of HTML's `dir`, and each has the invisible mark that opens such text.
pub table Direction | mark: Str {
  ltr               | "\u{2066}"
  rtl               | "\u{2067}"
}

// A name that has letters of both kinds goes from the left. If its first letter decided, two names
// with the same pair of letters, in opposite orders, would be drawn alike.
pub fn of(name: Str) -> Direction {
  letters = name.chars.list().filter(c => unicode.is_letter(c))
  if not letters.is_empty() and letters.all(c => is_right_to_left(c)) { :rtl } else { :ltr }
}

// A browser would take a run of right-to-left names for one phrase, and draw x·y as y·x. These
// marks keep a name's direction to itself, and can't be part of a name.
pub fn isolate(name: Str) -> Text {
  if not name.chars.list().any(c => is_right_to_left(c)) { return name }
  "{of(name).mark}{name}\u{2069}"
}
