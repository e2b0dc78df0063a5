// All that a person has entered. Deductions are never stored here, so they can't go stale.
import json { Json }
import ./algebra/laws { Law }
import ./algebra/operation { Cell, Element, Fact, TableSize }
import ./logic/theory { Theory }
import ./names

pub type Sheet {
  pub readonly labels: List<Text>,
  pub readonly theory: Theory,
  pub readonly typed: List<Fact> = [],
}
  claim @labels.size == @theory.size
  claim every fact in @typed { fact.fits(@theory.size) }
  // A cell has at most one typed product.
  // allow(slow-guard): The largest table has only 144 cells.
  claim every one in @typed {
    every other in @typed { one == other or one.cell() != other.cell() }
  }

pub Sheet is Json

pub fn Sheet.new(take theory: Theory) -> Sheet {
  Sheet { labels: names.usual[..theory.size], theory }
}

// Reads a saved sheet, which may have been damaged or edited by hand. Names that only look alike
// are no reason to discard it.
pub fn read(text: Str) -> Sheet? {
  sheet = try json.try_decode<Sheet>(text)
  if names.problem_with_spelling(sheet.labels) is none { sheet } else { none }
}

pub fn Sheet.typed_at(self, cell: Cell) -> Fact? { @typed.first_where(fact => fact.cell() == cell) }

pub fn Sheet.enter(edit self, fact: Fact) {
  require fact.fits(@theory.size)
  claim every other: Fact {
    @typed.has(other) == (other == fact or (old @typed.has(other) and other.cell() != fact.cell()))
  }

  claim @theory == old @theory and @labels == old @labels

  if @typed.has(fact) { return }
  @clear(fact.cell())
  @typed.push(fact)
}

pub fn Sheet.enter_all(edit self, facts: [Fact]) {
  // Each product goes in, unless another of them is for the same cell, and nothing else does.
  claim every fact in facts {
    @typed.has(fact) or any other in facts { other.cell() == fact.cell() and other != fact }
  }

  claim every fact in @typed { facts.has(fact) or (old @typed).has(fact) }

  // A typed product only goes if another is put in its cell.
  claim every kept in old @typed {
    @typed.has(kept) or any fact in facts { fact.cell() == kept.cell() and fact != kept }
  }

  claim @theory == old @theory and @labels == old @labels

  for fact in facts { @enter(fact) }
}

pub fn Sheet.clear(edit self, cell: Cell) {
  claim every fact: Fact {
    @typed.has(fact) == (old @typed.has(fact) and fact.cell() != cell)
  }

  claim @theory == old @theory and @labels == old @labels

  @typed.retain(fact => fact.cell() != cell)
}

pub fn Sheet.clear_all(edit self) { @typed.clear() }

pub fn Sheet.set_laws(edit self, ticked: [Law]) {
  claim every law: Law { @theory.ticked.has(law) == ticked.has(law) }
  claim @typed == old @typed and @labels == old @labels and @theory.identity == old @theory.identity

  @theory.ticked = Law.all.filter(law => ticked.has(law))
}

pub fn Sheet.tick(edit self, law: Law, is_ticked: Bool) {
  claim every it: Law {
    @theory.ticked.has(it) == if it == law { is_ticked } else { old @theory.ticked.has(it) }
  }

  claim @typed == old @typed and @labels == old @labels and @theory.identity == old @theory.identity

  others = @theory.ticked.filter(other => other != law)
  @set_laws(if is_ticked { others + [law] } else { others })
}

pub fn Sheet.set_identity(edit self, identity: Element) {
  require identity < @theory.size
  claim @theory.identity == identity
  claim @typed == old @typed and @labels == old @labels and @theory.ticked == old @theory.ticked

  @theory.identity = identity
}

pub fn Sheet.rename(edit self, labels: [Text]) {
  require labels.size == @theory.size and names.problem_with(labels) is none
  claim @labels == labels and @typed == old @typed and @theory == old @theory

  @labels = labels
}

// Shrinking drops the last elements, along with every typed product that mentions one.
pub fn Sheet.resize(edit self, size: TableSize) {
  claim every fact: Fact {
    @typed.has(fact) == (old @typed.has(fact) and fact.fits(size))
  }

  claim @theory.size == size and @theory.ticked == old @theory.ticked

  spare = names.usual.filter(name => not @labels.any(label => names.look_of(label) == name))
  identity = if @theory.identity < size { @theory.identity } else { 0 }
  @labels = (@labels + spare)[..size]
  @theory = Theory { ..@theory, size, identity }
  @typed.retain(fact => fact.fits(size))
}
