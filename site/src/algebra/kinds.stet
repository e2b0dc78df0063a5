// The kinds of structure that have names, and which of them a finished table is.
import ./checks
import ./laws { Law }
import ./operation { Operation }

// A table can be of several kinds, and is called by the first one here.
pub table Kind       | title: Str {
  abelian_group      | "Abelian group"
  group              | "Group"
  semilattice        | "Semilattice"
  commutative_monoid | "Commutative monoid"
  monoid             | "Monoid"
  band               | "Band"
  semigroup          | "Semigroup"
  quandle            | "Quandle"
  rack               | "Rack"
  unital_quasigroup  | "Loop"
  quasigroup         | "Quasigroup"
  magma              | "Magma"
}

pub table laws_of(kind: Kind) -> List<Law> {
  :abelian_group      => [:associative, :identity, :inverses, :commutative]
  :group              => [:associative, :identity, :inverses]
  :semilattice        => [:associative, :commutative, :idempotent]
  :commutative_monoid => [:associative, :identity, :commutative]
  :monoid             => [:associative, :identity]
  :band               => [:associative, :idempotent]
  :semigroup          => [:associative]
  :quandle            => [:latin_columns, :idempotent, :distributive]
  :rack               => [:latin_columns, :distributive]
  :unital_quasigroup  => [:identity, :latin_rows, :latin_columns]
  :quasigroup         => [:latin_rows, :latin_columns]
  :magma              => []
}

pub fn Kind.is_group(self) -> Bool { self is :abelian_group | :group }

claim every kind: Kind { (kind.title is "Group" | "Abelian group") == kind.is_group() }

// What each name means in a textbook. It's kept apart from `laws_of`, which it checks.
pub spec fn is_a(op: Operation, kind: Kind) -> Bool {
  is_semigroup = laws.is_associative(op)
  is_quasigroup = laws.has_latin_rows(op) and laws.has_latin_columns(op)
  is_rack = laws.has_latin_columns(op) and laws.is_distributive(op)
  has_identity = any e in 0..op.size { laws.is_identity(op, e) }
  match kind {
    :abelian_group => laws.is_group(op) and laws.is_commutative(op)
    :group => laws.is_group(op)
    :semilattice => is_semigroup and laws.is_idempotent(op) and laws.is_commutative(op)
    :commutative_monoid => is_semigroup and has_identity and laws.is_commutative(op)
    :monoid => is_semigroup and has_identity
    :band => is_semigroup and laws.is_idempotent(op)
    :semigroup => is_semigroup
    :quandle => is_rack and laws.is_idempotent(op)
    :rack => is_rack
    :unital_quasigroup => is_quasigroup and has_identity
    :quasigroup => is_quasigroup
    :magma => true
  }
}

// Whether a table of the first kind is always of the second too, but not the other way around.
spec fn says_more(kind: Kind, than: Kind) -> Bool {
  match than {
    :abelian_group | :semilattice | :quandle => false
    :group | :commutative_monoid => kind == :abelian_group
    :monoid => kind is :abelian_group | :group | :commutative_monoid
    :band => kind == :semilattice
    :semigroup =>
      kind is :abelian_group | :group | :semilattice | :commutative_monoid | :monoid | :band
    :rack => kind == :quandle
    :unital_quasigroup => kind is :abelian_group | :group
    :quasigroup => kind is :abelian_group | :group | :unital_quasigroup
    :magma => kind != :magma
  }
}

// The table is of this kind, and of none that would say more.
pub spec fn is_best_kind(op: Operation, kind: Kind) -> Bool {
  is_a(op, kind) and every other: Kind {
    if says_more(other, kind) { not is_a(op, other) }
  }
}

// This looks only at the table, so it makes no difference which laws were ticked.
pub fn kind_of(op: Operation) -> Kind {
  // It's called a group exactly when every triple associates, and it has an identity and all
  // inverses.
  claim result.is_group() == laws.is_group(op)
  claim every law in laws_of(result) { laws.obeys(op, law) }
  claim is_best_kind(op, result)

  Kind.all.first_where(kind => has_laws_of(op, kind)) else :magma
}

fn has_laws_of(op: Operation, kind: Kind) -> Bool {
  claim result == is_a(op, kind)

  laws_of(kind).all(law => checks.holds(op, law))
}
