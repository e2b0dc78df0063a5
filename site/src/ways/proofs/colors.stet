part of colors

pub spec fn keeps(renaming: Renaming, before: [u32], after: [u32]) -> Bool {
  before.size == renaming.size
    and after.size == renaming.size
    and every a in 0..renaming.size { after[renaming.to[a]] == before[a] }
}

pub proof fn keeps_colors(renaming: Renaming, op: Operation, renamed: Operation) {
  require renaming.turns(op, renamed)
  claim keeps(renaming, colors_of(op), colors_of(renamed))
}
