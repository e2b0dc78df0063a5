import json
import ./algebra/operation { Fact }
import ./logic/theory { Theory }

fn sample() -> Sheet {
  var sheet = Sheet(Theory { size: 3, ticked: [:identity], identity: 2 })
  for fact in [Fact(0, 0, 1), Fact(0, 1, 2), Fact(2, 0, 0)] { sheet.enter(fact) }
  sheet
}

test "shrinking drops the products that mention a lost element, and moves the identity" {
  var sheet = sample()
  sheet.resize(2)
  expect sheet.typed == [Fact(0, 0, 1)] and sheet.theory.identity == 0
}

test "a new element gets a name that isn't in use" {
  var sheet = sample()
  sheet.rename(["a", "x", "c"])
  sheet.resize(6)
  expect sheet.labels == ["a", "x", "c", "e", "b", "d"]
}

test "a sheet reads back as it was saved, and a damaged one is refused" {
  text = json.encode(sample())
  expect read(text) == sample()
  expect read(text.replace(`"product":2`, `"product":3`)) is none
  expect read(text.replace(`"column":1`, `"column":0`)) is none
  expect read(text.replace(`"b"`, `"a"`)) is none
  expect read(text.replace(`,"b"`, "")) is none
}
