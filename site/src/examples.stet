// Tables to start from. Each has only a few typed products, so that there's reasoning to look at.
import ./algebra/laws { Law }
import ./algebra/operation { Fact }
import ./logic/theory { Theory }
import ./names { Names }
import ./sheet { Sheet }

pub table Example | title: Str                       | elements: Str {
  triangle        | "A group of six, one cell short" | "e p q x y z"
  quaternions     | "The quaternions, from 7 cells"  | "1 -1 i -i j -j k -k"
  tetrahedron     | "Rotations of a tetrahedron"     | "e x y z a b c d p q r s"
  clock           | "Clock arithmetic"               | "0 1 2 3 4 5 6 7 8 9 10 11"
  impossible      | "An impossible group of five"    | "e a b c d"
  almost_group    | "A loop that's almost a group"   | "e a b c d"
  divisors        | "Greatest common divisors"       | "1 2 3 4 6 12"
  mirrors         | "A quandle of five mirrors"      | "a b c d f"
  game            | "Rock, paper, scissors"          | "R P S"
}

table laws_of(example: Example) -> List<Law> {
  :triangle or :quaternions or :tetrahedron or :clock or :impossible => [:associative, :identity, :inverses]
  :almost_group => [:identity, :inverses, :latin_rows, :latin_columns]
  :divisors     => [:associative, :commutative, :idempotent]
  :mirrors      => [:latin_columns, :idempotent, :distributive]
  :game         => [:commutative, :idempotent]
}

table products_of(example: Example) -> Str {
  :triangle     => "p·p=q p·q=e p·x=y x·x=e"
  :quaternions  => "-1·-1=1 i·i=-1 j·j=-1 k·k=-1 i·j=k -1·i=-i -1·j=-j"
  :tetrahedron  => "x·x=e y·y=e x·y=z y·x=z a·a=p a·p=e x·a=b y·a=c x·p=q y·p=r a·x=c a·y=d"
  :clock        => "1·1=2 1·2=3 1·3=4 1·4=5 1·5=6 1·6=7 1·7=8 1·8=9 1·9=10"
  :impossible   => "a·a=e a·b=c"
  :almost_group => "a·a=e b·b=e c·c=e a·b=c a·c=d b·a=d"
  :divisors     => "2·3=1 2·4=2 4·6=2 3·6=3 4·12=4 6·12=6"
  :mirrors      => "a·b=c b·c=d c·d=f d·f=a f·a=b b·a=f c·b=a c·a=d"
  :game         => "R·P=P P·S=S S·R=R"
}

pub fn Example.sheet(self) -> Sheet {
  labels = Names { all: names.words_in(@elements) }
  var sheet = Sheet(Theory { size: labels.all.size, ticked: laws_of(self) })
  sheet.rename(labels.all)
  for equation in products_of(self).words() {
    parts = names.words_in(equation.replace("·", " ").replace("=", " "))
    found = parts.map(name => labels.find(name) else panic("it isn't an element"))
    sheet.enter(Fact(found[0], found[1], found[2]))
  }

  sheet
}
