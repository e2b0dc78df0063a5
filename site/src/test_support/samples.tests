// The examples, some groups and some awkward names, for other tests to use.
import ../algebra/operation { Operation }
import ../examples { Example }
import ../findings { Findings }

pub fn findings_of(example: Example) -> Findings {
  sheet = example.sheet()
  Findings(sheet.theory, sheet.typed, 5000)
}

pub fn table_of(example: Example) -> Operation {
  findings_of(example).finished() else panic("this example isn't complete")
}

// The group of rⁱ·sʲ with i < m and j < n, in which s·r = rᵗʷⁱˢᵗ·s and sⁿ = rᶜᵃʳʳʸ.
pub fn metacyclic(m: Int, n: Int, twist: Int = 1, carry: Int = 0) -> Operation {
  Operation.from(m * n, (a, b) => {
    turns = a / m + b / m
    (a % m + b % m * twist.pow(a / m) + turns / n * carry) % m + turns % n * m
  })
}

// Some of these look like positions, and some like the words or punctuation of a format.
const odd_names: List<Text> = ["1", "0", "-1", "(123)", "ω²", "a'", "#", "null"]
pub const odd_names_to_paste: List<Text> = odd_names + ["-", "𝟙", "10", "x"]
pub const odd_names_to_export: List<Text> = odd_names + ["True", "𝟙", "2", "x"]
