// Gives each element a number that sums up how it behaves. A renaming takes each element to one of
// the same color, which rules out most renamings without trying them.
import ../algebra/operation { Element, Operation, TableSize, max_size }
import ../algebra/renaming { Renaming }

part proofs/colors

// There's a number for each element, and the places past the table's size mean nothing.
pub type Colors = [u32; max_size]

pub const plain: Colors = [0; max_size]

// Whether a renaming takes each element to one of the same color.
pub spec fn keeps(renaming: Renaming, before: Colors, after: Colors) -> Bool {
  every a in 0..renaming.size { after[renaming.to[a]] == before[a] }
}

pub fn colors_of(op: Operation) -> Colors { refined(op, refined(op, plain)) }

// An element's new color sums up the pairs that it begins, and a pair's does the same for triples.
fn refined(op: Operation, colors: Colors) -> Colors {
  claim every a in 0..op.size { result[a] == total(op.size, pairs(op, colors, a)) }
  claim never panics

  var found = plain
  for a in 0..op.size { found[a] = total(op.size, pairs(op, colors, a)) }
  found
}

fn pairs(op: Operation, colors: Colors, a: Element) -> Colors {
  claim every b in 0..op.size { result[b] == of_pair(op, colors, a, b) }
  claim never panics

  var found = plain
  for b in 0..op.size { found[b] = of_pair(op, colors, a, b) }
  found
}

fn of_pair(op: Operation, colors: Colors, a: Element, b: Element) -> u32 {
  sum = total(op.size, triples(op, colors, a, b))
  mix(mix(mix(sum, colors[a]), colors[b]), colors[op.times(a, b)])
}

fn triples(op: Operation, colors: Colors, a: Element, b: Element) -> Colors {
  claim every c in 0..op.size { result[c] == of_triple(op, colors, a, b, c) }
  claim never panics

  var found = plain
  for c in 0..op.size { found[c] = of_triple(op, colors, a, b, c) }
  found
}

fn of_triple(op: Operation, colors: Colors, a: Element, b: Element, c: Element) -> u32 {
  mix(mix(packed(shape(op, a, b, c)), colors[c]), colors[op.times(c, a)])
}

// Says how three elements multiply, without naming any.
fn shape(op: Operation, a: Element, b: Element, c: Element) -> [Bool; 13] {
  (ab, ac, ba, bc) = (op.times(a, b), op.times(a, c), op.times(b, a), op.times(b, c))
  (ca, cb) = (op.times(c, a), op.times(c, b))
  [
    a == b,
    a == c,
    b == c,
    ab == c,
    ba == c,
    bc == a,
    ac == bc,
    ca == cb,
    ab == ac,
    ca == c,
    cb == c,
    op.times(ab, c) == op.times(a, bc),
    op.times(ca, b) == op.times(cb, a),
  ]
}

fn packed(bits: [Bool; 13]) -> u32 {
  claim never panics

  var word: u32 = 0
  for is_set in bits {
    word = word *% 2 +% if is_set { 1 } else { 0 }
  }

  word
}

// A sum is the same in any order.
fn total(size: TableSize, terms: Colors) -> u32 { u32.wrap(terms[..size].sum(it => Int(it))) }

fn mix(hash: u32, next: u32) -> u32 {
  spread = (hash *% 31 +% next) *% 0x9e3779b1
  spread ^ (spread >> 15)
}
