import ./algebra/operation { Cell, Fact }
import ./names { Names }

fn pasted(text: Str) -> List<Fact> {
  read_block(text, Names { all: ["a", "a'"] }, Cell { row: 1, column: 0 })
}

const whole: List<Fact> = [Fact(0, 0, 0), Fact(0, 1, 1), Fact(1, 0, 0), Fact(1, 1, 0)]

expect pasted("a a'\r\na, a\r\n") == whole
expect pasted("[\n\t[\"a\", \"a'\"],\n\t[\"a\", \"a\"]\n]") == whole
expect pasted("\ta'\n") == [Fact(1, 1, 1)]
expect pasted(". a") == [Fact(1, 1, 0)]
expect pasted("a\na") fails Refusal.too_large(2, 1)
expect pasted("a b") fails Refusal.unknown_name("b")
expect pasted(" \n") fails Refusal.nothing
