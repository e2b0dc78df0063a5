import json
import random
import ./algebra/operation { Cell, Fact, TableSize }
import ./names { Names }
import ./test_support/samples { odd_names_to_paste }

fn pasted(text: Str) -> List<Fact> {
  read_block(text, Names { all: ["a", "a'"] }, Cell { row: 1, column: 0 })
}

const whole: List<Fact> = [Fact(0, 0, 0), Fact(0, 1, 1), Fact(1, 0, 0), Fact(1, 1, 0)]

expect pasted("a a'\r\na, a\r\n") == whole
expect pasted("[\n\t[\"a\", \"a'\"],\n\t[\"a\", \"a\"]\n]") == whole

expect pasted(each("\na a'\n\na a\n\n", "a, a',\na, a,", "[a a'\n a a]", "[a, a'],\n[a, a]"))
  == whole

expect pasted("a a'\n\u{a0}\na a") == whole
expect pasted("a\n\n") == [Fact(1, 0, 0)]
expect pasted(`"" "a"`) == [Fact(1, 1, 0)]
expect pasted("a, a'], [a, a]") fails Refusal.outside_list
expect pasted("\ta'\n") == [Fact(1, 1, 1)]
expect pasted(". a") == [Fact(1, 1, 0)]
expect pasted("a\na") fails Refusal.too_large(2, 1)
expect pasted("a b") fails Refusal.unknown_name("b")
expect pasted(" \n") fails Refusal.nothing

fn pasted_in_four(text: Str) -> List<Fact> {
  read_block(text, Names { all: ["e", "a", "b", "ω"] }, Cell { row: 0, column: 0 })
}

test "a blank keeps its place" {
  expect pasted_in_four(each(`[["", "a"], ["b", ""]]`, ",a\nb,")) == [Fact(0, 1, 1), Fact(1, 0, 2)]
}

test "so does one in a single column of a spreadsheet" {
  expect pasted_in_four("a\n\nb\n") == [Fact(0, 0, 1), Fact(2, 0, 2)]
}

test "an indented JSON list is read by its brackets" {
  expect pasted_in_four("[\n [\n  \"a\",\n  \"b\"\n ]\n]") == [Fact(0, 0, 1), Fact(0, 1, 2)]
}

test "a JSON name may be escaped" { expect pasted_in_four(`[["\u03c9"]]`) == [Fact(0, 0, 3)] }

test "uneven rows are refused as that, whatever else is wrong with them" {
  expect pasted_in_four(
    each("a b\nw", "a a a a a\nb", ". .\n.", "[a], [], [b]", "[a\tb\n\tb]")
  ) fails Refusal.uneven
}

test "an empty line is refused before a row of a smaller block, but not after its last" {
  expect pasted_in_four(each("\na b", "a,b\n \nb,a", "[a b\n\nb a]")) fails Refusal.uneven
  expect pasted_in_four(each("a b\n\n\n", "\n[a, b]", "[\n\n[a b]\n\n]"))
    == [Fact(0, 0, 1), Fact(0, 1, 2)]
}

test "a comma that ends a full row isn't one of its cells, nor one of a shorter row's" {
  expect pasted(each("a, a',\na, a", "a, a',\n\na, a,")) == whole
  expect pasted("a, a',\n   a,") fails Refusal.uneven
}

test "a quoted blank after a full row isn't a cell either, but another row's comma still is" {
  expect pasted(`a a' ""` + "\na,") == whole[..3]
}

test "text after a matrix is refused as outside the brackets, unless an empty line came first" {
  expect pasted_in_four("[a b\nb] x") fails Refusal.outside_list
  expect pasted_in_four("[a b\n\nb a] x") fails Refusal.uneven
}

type Layout = spreadsheet | plain | commas | json | indented_json | python | wrapped_gap

fn written(rows: List<List<Text>>, layout: Layout) -> Text {
  match layout {
    :spreadsheet => rows.map(row => row.join("\t") + "\r\n").join("")
    :plain =>
      rows.map(row => row.map(name => if name == "" { "." } else { name }).join("  ")).join("\n")
    :commas => rows.map(row => row.join(",") + "\n").join("")
    :json => json.encode(rows).replace("ω", `\u03c9`)
    :indented_json => json.pretty(json.encode(rows), "\t")
    :python =>
      "[\n{rows.map(row => "  [{row.map(name => json.quote(name) + ",").join(" ")}],\n").join("")}]"
    :wrapped_gap => "[ {rows.map(row => "[ {row.join(",\n ")}, ]").join(", ")} ]"
  }
}

test "a drawn block goes back where it came from, however it's written" (
  seed: u64,
  size: TableSize,
) {
  var rng = random.new(seed)
  labels = Names { all: odd_names_to_paste[..size] }
  is_whole = rng.chance(0.3)
  selected = Cell { row: rng.below(size), column: rng.below(size) }
  corner = if is_whole { Cell { row: 0, column: 0 } } else { selected }
  height = if is_whole { size } else { rng.between(1, size - corner.row) }
  width = if is_whole { size } else { rng.between(1, size - corner.column) }

  var rows: List<List<Text>> = List.filled(height, List.filled(width, ""))
  var facts = List<Fact>()
  for down in 0..height {
    for across in 0..width {
      if rng.chance(0.4) { continue }
      product = rng.below(size)
      rows[down][across] = labels.of(product)
      facts.push(Fact(corner.row + down, corner.column + across, product))
    }
  }

  for layout in Layout.all {
    text = written(rows, layout)
    if facts.is_empty() {
      expect read_block(text, labels, selected) fails Refusal.nothing
    } else {
      expect read_block(text, labels, selected) == facts
    }
  }
}

// These are ways to write a block that don't mark its gaps, except by spacing.
type Unmarked = spaces | commas | ended_commas | list | indented_list | matrix

fn written_unmarked(rows: List<List<Text>>, layout: Unmarked) -> Text {
  present = rows.map(row => row.filter(name => name != ""))
  lined_up = rows.map(row => row.map(name => name.pad_start(6)).join("")).join("\n")
  match layout {
    :spaces => lined_up
    :commas => present.map(row => row.join(", ")).join("\r\n")
    :ended_commas => present.map(row => row.map(name => "{name},").join(" ")).join("\n")
    :list => json.encode(present)
    :indented_list => json.pretty(json.encode(present), "\t")
    :matrix => "[{lined_up}]"
  }
}

type Several = Int where 3 <= it <= 12

test "a gap that's only spacing never moves a product to another cell" (seed: u64, size: Several) {
  var rng = random.new(seed)
  labels = Names { all: odd_names_to_paste[..size] }
  (height, width) = (rng.between(2, size), rng.between(2, size))

  // The first row is whole, so the others can't all be short by the same amount.
  gaps = [0.0, 0.1, 0.5][rng.below(3)]
  var rows: List<List<Text>> = List.filled(height, List.filled(width, ""))
  var facts = List<Fact>()
  for down in 0..height {
    if down > 0 and rng.chance(0.2) { continue }
    for across in 0..width {
      if down > 0 and rng.chance(gaps) { continue }
      product = rng.below(size)
      rows[down][across] = labels.of(product)
      facts.push(Fact(down, across, product))
    }
  }

  for layout in Unmarked.all {
    text = written_unmarked(rows, layout)
    read = read_block(text, labels, Cell { row: 0, column: 0 }) catch refusal {
      expect refusal == :uneven and facts.size < height * width
      continue
    }

    expect read == facts
  }
}
