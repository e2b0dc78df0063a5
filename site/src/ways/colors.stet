// Gives each element a number that sums up how it behaves. A renaming takes each element to one of
// the same color, which rules out most renamings without trying them.
import ../algebra/operation { Element, Operation, elements }
import ../algebra/renaming { Renaming }

part proofs/colors

// Each step adds up over the other elements, so that their order makes no difference.
pub fn colors_of(op: Operation) -> List<u32> {
  claim result.size == op.size
  claim never panics

  plain = List.filled(op.size, u32(0))
  refined(op, refined(op, plain))
}

fn refined(op: Operation, colors: [u32]) -> List<u32> {
  require colors.size == op.size
  claim result.size == op.size

  all = elements(op.size)
  all.map(a => u32.wrap(all.sum(b => Int(of_pair(op, colors, all, a, b)))))
}

fn of_pair(op: Operation, colors: [u32], all: [Element], a: Element, b: Element) -> u32 {
  triples = u32.wrap(all.sum(c => Int(of_triple(op, colors, a, b, c))))
  mix(mix(mix(triples, colors[a]), colors[b]), colors[op.times(a, b)])
}

// Says how three elements multiply, without naming any.
fn of_triple(op: Operation, colors: [u32], a: Element, b: Element, c: Element) -> u32 {
  (ab, ac, ba, bc) = (op.times(a, b), op.times(a, c), op.times(b, a), op.times(b, c))
  (ca, cb) = (op.times(c, a), op.times(c, b))
  shape = bit(a == b, 1)
    + bit(a == c, 2)
    + bit(b == c, 4)
    + bit(ab == c, 8)
    + bit(ba == c, 16)
    + bit(bc == a, 32)
    + bit(ac == bc, 64)
    + bit(ca == cb, 128)
    + bit(ab == ac, 256)
    + bit(ca == c, 512)
    + bit(cb == c, 1024)
    + bit(op.times(ab, c) == op.times(a, bc), 2048)
    + bit(op.times(ca, b) == op.times(cb, a), 4096)
  mix(mix(shape, colors[c]), colors[ca])
}

fn bit(is_set: Bool, value: u32) -> u32 { if is_set { value } else { 0 } }

fn mix(hash: u32, next: u32) -> u32 {
  spread = (hash *% 31 +% next) *% 0x9e3779b1
  spread ^ (spread >> 15)
}
