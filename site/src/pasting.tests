import ./algebra/operation { Cell, Fact }
import ./names { Names }

fn pasted(text: Str) -> List<Fact> {
  read_block(text, Names { all: ["a", "a'"] }, Cell { row: 1, column: 0 })
}

const whole: List<Fact> = [Fact(0, 0, 0), Fact(0, 1, 1), Fact(1, 0, 0), Fact(1, 1, 0)]

expect pasted("a a'\r\na, a\r\n") == whole
expect pasted("[\n\t[\"a\", \"a'\"],\n\t[\"a\", \"a\"]\n]") == whole
expect pasted("\ta'\n") == [Fact(1, 1, 1)]
expect pasted(". a") == [Fact(1, 1, 0)]
expect pasted("a\na") fails Refusal.too_large(2, 1)
expect pasted("a b") fails Refusal.unknown_name("b")
expect pasted(" \n") fails Refusal.nothing

fn pasted_in_four(text: Str) -> List<Fact> {
  read_block(text, Names { all: ["e", "a", "b", "ω"] }, Cell { row: 0, column: 0 })
}

test "a blank keeps its place" {
  expect pasted_in_four(each(`[["", "a"], ["b", ""]]`, ",a\nb,")) == [Fact(0, 1, 1), Fact(1, 0, 2)]
}

test "so does one in a single column of a spreadsheet" {
  expect pasted_in_four("a\n\nb\n") == [Fact(0, 0, 1), Fact(2, 0, 2)]
}

test "an indented JSON list is read by its brackets" {
  expect pasted_in_four("[\n [\n  \"a\",\n  \"b\"\n ]\n]") == [Fact(0, 0, 1), Fact(0, 1, 2)]
}

test "a JSON name may be escaped" { expect pasted_in_four(`[["\u03c9"]]`) == [Fact(0, 0, 3)] }
