import json
import unicode
import ./logic/theory { Theory }
import ./sheet { Sheet }

expect problem_with(usual) is none
expect problem_with(["1", "-1", "(123)", "ω²"]) is none
expect problem_with(["a", "b", "a"]) == :repeated("a")
expect problem_with(["lambda"]) == :too_long("lambda")
expect problem_with(["a·b"]) == :reserved_character("a·b")
expect words_in(" e, a,b  c ") == ["e", "a", "b", "c"]

// Case, accents and raised digits all show, and an emoji may have a character that doesn't.
expect problem_with(["e", "E", "é", "x\u{304}", "x", "r2", "r²", "✂\u{fe0f}"]) is none

fn invisible_characters() -> List<Char> {
  var all: List<Char> = ['\u{2800}']
  for range in (unicode.property_ranges("Default_Ignorable_Code_Point") else never).chunks(2) {
    for code in range[0]..=range[1] { all.push(Char(code)) }
  }

  all
}

test "no invisible character makes a name, or tells two apart" {
  for c in invisible_characters() {
    for name in ["{c}", "{c}\u{301}", "{c}ab", "a{c}b", "ab{c}"] {
      expect problem_with(["ab", name]) is not none
    }
  }
}

test "no two spellings of a character are different names" {
  for code in 0x80..0x3100 {
    name = "{Char(code)}"
    expect problem_with([name, unicode.nfd(name)]) is not none
  }
}

test "a new element doesn't look like an old one" {
  name = each(usual)
  var grown = Sheet(Theory { size: 1, ticked: [] })
  grown.rename(["{name}\u{fe0f}"])
  grown.resize(12)
  expect not grown.labels.has(name)
}

test "a sheet that was saved with such names still opens" {
  labels: List<Text> = ["\u{e9}", "e\u{301}", "\u{fe0f}"]
  saved = json.fill(`{"labels": ?, "theory": {"size": 3, "ticked": []}}`, labels)
  expect sheet.read(saved)?.labels == labels
}

test "no name can have a mark that would change the direction of what follows it" {
  for range in (unicode.property_ranges("Bidi_Control") else never).chunks(2) {
    for code in range[0]..=range[1] { expect problem_with_spelling(["a{Char(code)}"]) is not none }
  }
}
