// The laws that a table can be asked to obey, and what each one means. Every proof in the project
// rests on these definitions.
import json { Json }
import ./operation { Element, Operation }

pub table Law   | title: Str          | formula: Str {
  associative   | "Associative"       | "(x·y)·z = x·(y·z)"
  identity      | "Identity"          | "e·x = x·e = x"
  inverses      | "Inverses"          | "each x has a y with x·y = y·x = e"
  commutative   | "Commutative"       | "x·y = y·x"
  latin_rows    | "Latin rows"        | "each element once in each row"
  latin_columns | "Latin columns"     | "each element once in each column"
  idempotent    | "Idempotent"        | "x·x = x"
  distributive  | "Self-distributive" | "(x·y)·z = (x·z)·(y·z)"
}

pub Law is Json

pub spec fn obeys(op: Operation, law: Law) -> Bool {
  match law {
    :associative => is_associative(op)
    :identity => any e in 0..op.size { is_identity(op, e) }
    :inverses => any e in 0..op.size { is_identity(op, e) and has_inverses(op, e) }
    :commutative => is_commutative(op)
    :latin_rows => has_latin_rows(op)
    :latin_columns => has_latin_columns(op)
    :idempotent => is_idempotent(op)
    :distributive => is_distributive(op)
  }
}

pub spec fn is_group(op: Operation) -> Bool {
  is_associative(op) and any e in 0..op.size { is_identity(op, e) and has_inverses(op, e) }
}

pub spec fn is_associative(op: Operation) -> Bool {
  every a in 0..op.size {
    every b in 0..op.size {
      every c in 0..op.size { op.times(op.times(a, b), c) == op.times(a, op.times(b, c)) }
    }
  }
}

pub spec fn is_identity(op: Operation, e: Element) -> Bool {
  e < op.size and every a in 0..op.size { op.times(e, a) == a and op.times(a, e) == a }
}

pub spec fn has_inverse(op: Operation, a: Element, identity: Element) -> Bool {
  any b in 0..op.size { op.times(a, b) == identity and op.times(b, a) == identity }
}

pub spec fn has_inverses(op: Operation, identity: Element) -> Bool {
  every a in 0..op.size { has_inverse(op, a, identity) }
}

pub spec fn is_commutative(op: Operation) -> Bool {
  every a in 0..op.size {
    every b in 0..op.size { op.times(a, b) == op.times(b, a) }
  }
}

pub spec fn is_once_in_row(op: Operation, row: Element, product: Element) -> Bool {
  (any a in 0..op.size { op.times(row, a) == product }) and every a in 0..op.size {
    every b in 0..op.size {
      if op.times(row, a) == product and op.times(row, b) == product { a == b }
    }
  }
}

pub spec fn is_once_in_column(op: Operation, column: Element, product: Element) -> Bool {
  (any a in 0..op.size { op.times(a, column) == product }) and every a in 0..op.size {
    every b in 0..op.size {
      if op.times(a, column) == product and op.times(b, column) == product { a == b }
    }
  }
}

pub spec fn has_latin_rows(op: Operation) -> Bool {
  every row in 0..op.size {
    every product in 0..op.size { is_once_in_row(op, row, product) }
  }
}

pub spec fn has_latin_columns(op: Operation) -> Bool {
  every column in 0..op.size {
    every product in 0..op.size { is_once_in_column(op, column, product) }
  }
}

pub spec fn is_idempotent(op: Operation) -> Bool {
  every a in 0..op.size { op.times(a, a) == a }
}

pub spec fn is_distributive(op: Operation) -> Bool {
  every a in 0..op.size {
    every b in 0..op.size {
      every c in 0..op.size {
        op.times(op.times(a, b), c) == op.times(op.times(a, c), op.times(b, c))
      }
    }
  }
}
