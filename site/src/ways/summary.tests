import ../algebra/laws { Law }
import ../logic/theory { Theory }
import ./census { Census }
import ./question { Question }

fn after(effort: Int, limit: Size, marked: List<Law> = []) -> Listing {
  question = Question(Theory { size: 2, ticked: [:associative, :identity] }, [], marked)
  var census = Census(Listing(question, limit: limit), effort)
  census.advance(1000)
  census.listing
}

expect line(after(1000, 2)) == "2 ways listed. These are all."
expect line(after(1000, 1)) == "1 way listed. There are more than 1."
expect line(after(1000, 2, marked: [:commutative])) == "0 ways listed. There are none."
expect line(after(0, 2)) == "0 ways listed. The search gave up, so there may be others."

test "stopping changes the line only while the search is running" {
  var ended = after(1000, 2), running = Listing(ended.question)
  expect line(running) == "0 ways listed. Still searching…"
  ended.cut_short(:stopped)
  running.cut_short(:stopped)
  expect line(ended) == "2 ways listed. These are all."
  expect line(running) == "0 ways listed. You stopped the search, so there may be others."
}
