// The examples, worked out for other tests to use.
import ./algebra/operation { Operation }
import ./examples { Example }
import ./findings { Findings }

pub fn findings_of(example: Example) -> Findings {
  sheet = example.sheet()
  Findings(sheet.theory, sheet.typed, 5000)
}

pub fn table_of(example: Example) -> Operation {
  findings_of(example).finished() else panic("this example isn't complete")
}
