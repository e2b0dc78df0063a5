// The 24 groups that have up to twelve elements. Their elements' orders are enough to tell them
// apart, which first stops being true at sixteen.
import ./kinds
import ./operation { Operation, elements }
import ./substructures { generated_by }
import ./laws

// `number` is the group's place among those of its size in GAP's SmallGroups library.
pub data SmallGroup { name: Text, number: Int }

pub fn SmallGroup.id(self, size: Int) -> Text { "SmallGroup({size}, {@number})" }

pub fn identify(op: Operation) -> SmallGroup? {
  claim (result is not none) == laws.is_group(op)

  if not kinds.kind_of(op).is_group() { return none }
  orders = elements(op.size).map(a => generated_by(op, [a]).size)
  (name, number) = look_up(op.size, orders.max() else 1, orders.count(order => order == 2))
    else panic("a small group is missing from the list")
  SmallGroup { name, number }
}

table look_up(size: Int, largest_order: Int, of_order_two: Int) -> (Str, Int)? {
  1  | 1  | _ => ("Trivial group", 1)
  2  | 2  | _ => ("Cyclic group C₂", 1)
  3  | 3  | _ => ("Cyclic group C₃", 1)
  4  | 4  | _ => ("Cyclic group C₄", 1)
  4  | 2  | 3 => ("Klein four-group C₂ × C₂", 2)
  5  | 5  | _ => ("Cyclic group C₅", 1)
  6  | 3  | 3 => ("Symmetric group S₃", 1)
  6  | 6  | _ => ("Cyclic group C₆", 2)
  7  | 7  | _ => ("Cyclic group C₇", 1)
  8  | 8  | _ => ("Cyclic group C₈", 1)
  8  | 4  | 3 => ("Product group C₄ × C₂", 2)
  8  | 4  | 5 => ("Dihedral group of the square", 3)
  8  | 4  | 1 => ("Quaternion group Q₈", 4)
  8  | 2  | 7 => ("Product group C₂ × C₂ × C₂", 5)
  9  | 9  | _ => ("Cyclic group C₉", 1)
  9  | 3  | 0 => ("Product group C₃ × C₃", 2)
  10 | 5  | 5 => ("Dihedral group of the pentagon", 1)
  10 | 10 | _ => ("Cyclic group C₁₀", 2)
  11 | 11 | _ => ("Cyclic group C₁₁", 1)
  12 | 6  | 1 => ("Dicyclic group C₃ ⋊ C₄", 1)
  12 | 12 | _ => ("Cyclic group C₁₂", 2)
  12 | 3  | 3 => ("Alternating group A₄", 3)
  12 | 6  | 7 => ("Dihedral group of the hexagon", 4)
  12 | 6  | 3 => ("Product group C₆ × C₂", 5)
  _  | _  | _ => none
}
