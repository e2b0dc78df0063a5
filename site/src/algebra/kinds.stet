// The kinds of structure that have names, and which of them a finished table is.
import ./checks
import ./laws { Law }
import ./operation { Operation }

// A table can be of several kinds, and is called by the first one here.
pub table Kind       | title: Str {
  abelian_group      | "Abelian group"
  group              | "Group"
  semilattice        | "Semilattice"
  commutative_monoid | "Commutative monoid"
  monoid             | "Monoid"
  band               | "Band"
  semigroup          | "Semigroup"
  quandle            | "Quandle"
  rack               | "Rack"
  unital_quasigroup  | "Loop"
  quasigroup         | "Quasigroup"
  magma              | "Magma"
}

pub table laws_of(kind: Kind) -> List<Law> {
  :abelian_group      => [:associative, :identity, :inverses, :commutative]
  :group              => [:associative, :identity, :inverses]
  :semilattice        => [:associative, :commutative, :idempotent]
  :commutative_monoid => [:associative, :identity, :commutative]
  :monoid             => [:associative, :identity]
  :band               => [:associative, :idempotent]
  :semigroup          => [:associative]
  :quandle            => [:latin_columns, :idempotent, :distributive]
  :rack               => [:latin_columns, :distributive]
  :unital_quasigroup  => [:identity, :latin_rows, :latin_columns]
  :quasigroup         => [:latin_rows, :latin_columns]
  :magma              => []
}

pub fn Kind.is_group(self) -> Bool { self is :abelian_group | :group }

// This looks only at the table, so it makes no difference which laws were ticked.
pub fn kind_of(op: Operation) -> Kind {
  // It's called a group exactly when every triple associates, and it has an identity and all
  // inverses.
  claim result.is_group() == laws.is_group(op)
  claim every law in laws_of(result) { laws.obeys(op, law) }

  Kind.all.first_where(kind => laws_of(kind).all(law => checks.holds(op, law))) else :magma
}
