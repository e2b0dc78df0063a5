// Gives each element a number that sums up how it behaves. A renaming takes each element to one of
// the same color, which rules out most renamings without trying them.
import ./operation { Element, Operation, elements }
import ./renaming { Renaming }

part proofs/colors

pub fn colors_of(op: Operation) -> List<u32> {
  claim result.size == op.size
  claim never panics

  refined(op, refined(op, by_appearances(op)))
}

fn by_appearances(op: Operation) -> List<u32> {
  claim result.size == op.size

  all = elements(op.size)
  all.map(product => u32.wrap(all.sum(row => times_in_row(op, all, row, product))))
}

fn times_in_row(op: Operation, all: [Element], row: Element, product: Element) -> Int {
  all.sum(column => if op.times(row, column) == product { 1 } else { 0 })
}

// The links are added up, so that their order makes no difference.
fn refined(op: Operation, colors: [u32]) -> List<u32> {
  require colors.size == op.size
  claim result.size == op.size

  all = elements(op.size)
  all.map(a => u32.wrap(all.sum(b => Int(link(op, colors, a, b)))))
}

// Says how a and b multiply, without naming any element.
fn link(op: Operation, colors: [u32], a: Element, b: Element) -> u32 {
  require colors.size == op.size and a < op.size and b < op.size

  (ab, ba, aa) = (op.times(a, b), op.times(b, a), op.times(a, a))
  shape = bit(a == b, 1) + bit(ab == a, 2) + bit(ab == b, 4) + bit(ba == a, 8) + bit(ba == b, 16)
    + bit(ab == ba, 32) + bit(ab == aa, 64) + bit(aa == b, 128)
  mix(mix(mix(mix(shape, colors[a]), colors[b]), colors[ab]), colors[ba])
}

fn bit(is_set: Bool, value: u32) -> u32 { if is_set { value } else { 0 } }

fn mix(hash: u32, next: u32) -> u32 {
  spread = (hash *% 31 +% next) *% 0x9e3779b1
  spread ^ (spread >> 15)
}
