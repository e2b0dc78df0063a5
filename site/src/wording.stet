// Puts arguments into words.
import ./algebra/operation { Element, Fact }
import ./logic/argument { Case, Refutation, Step }
import ./logic/choice { Choice }
import ./logic/inference { Inference, Spread, Triple }
import ./names { Names }

table rule_of(inference: Inference) -> Str {
  :left_identity(_, _) or :right_identity(_, _) => "identity"
  :idempotent(_)                                => "idempotence"
  :mirror(_)                                    => "commutativity"
  :left_side(_) or :right_side(_)               => "associativity"
  :first_pair(_) or :second_pair(_)             => "cancellation"
  :left_of_spread(_) or :right_of_spread(_)     => "self-distributivity"
}

pub fn rule(step: Step) -> Str {
  match step.reason {
    :by_law(inference) => rule_of(inference)
    :last_option(_, _) => "elimination"
  }
}

// Shows how a step gets its product, so that a reader can check it against the table.
pub fn working(names: Names, step: Step) -> Text {
  match step.reason {
    :by_law(inference) => law_working(names, inference)
    :last_option(_, split) => "{question(names, split.choice)} Every other option fails."
  }
}

fn law_working(names: Names, inference: Inference) -> Text {
  goal = names.cell(inference.conclusion().cell())
  match inference {
    :left_identity(e, a) | :right_identity(e, a) =>
      "The identity {names.of(e)} leaves {names.of(a)} as it is."
    :idempotent(_) => "Each element is its own square."
    :mirror(fact) => "{goal} = {names.fact(fact)}"
    :left_side(it) => "{goal} = {from_left(names, it)}"
    :right_side(it) => "{goal} = {from_right(names, it)}"
    :first_pair(it) => "{from_left(names, it)} = {names.pair(it.ab, it.c)}. Now cancel {names.of(it.c)} on the right."
    :second_pair(it) => "{from_right(names, it)} = {names.pair(it.a, it.bc)}. Now cancel {names.of(it.a)} on the left."
    :left_of_spread(it) =>
      "{goal} = {gathered(names, it)} = {spread(names, it)} = {names.fact(it.right_side())}"
    :right_of_spread(it) =>
      "{goal} = {spread(names, it)} = {gathered(names, it)} = {names.fact(it.left_side())}"
  }
}

fn from_left(names: Names, it: Triple) -> Text {
  "{names.grouped_left(it.a, it.b, it.c)} = {names.grouped_right(it.a, it.b, it.c)} = "
    + names.fact(it.right_side())
}

fn from_right(names: Names, it: Triple) -> Text {
  "{names.grouped_right(it.a, it.b, it.c)} = {names.grouped_left(it.a, it.b, it.c)} = "
    + names.fact(it.left_side())
}

fn gathered(names: Names, it: Spread) -> Text { names.grouped_left(it.a, it.b, it.c) }
fn spread(names: Names, it: Spread) -> Text { names.distributed(it.a, it.b, it.c) }

pub fn question(names: Names, choice: Choice) -> Text {
  match choice {
    :product(cell) => "Some element has to go in {names.cell(cell)}."
    :place_in_row(a, b) => "Row {names.of(a)} needs {names.of(b)} somewhere."
    :place_in_column(a, b) => "Column {names.of(a)} needs {names.of(b)} somewhere."
    :inverse(a, _) => "Some element has to be the inverse of {names.of(a)}."
  }
}

pub fn case_summary(names: Names, choice: Choice, case: Case) -> Text {
  supposed = match choice {
    :inverse(_, _) => "it's {names.of(case.option)}"
    else => names.fact(choice.facts(case.option)[0])
  }

  "If {supposed}, then {conflict(names, case.refutation)}.{twins(names, case.option, case.twins)}"
}

fn twins(names: Names, option: Element, others: [Element]) -> Text {
  if others.is_empty() { return "" }
  " The same happens if {names.of(option)} trades places with {names.alternatives(others.sorted())}."
}

// Says what goes wrong at the end of an argument, as a clause that names the elements.
pub fn conflict(names: Names, refutation: Refutation) -> Text {
  match refutation.conflict {
    :clash(one, other) if one.cell() != other.cell() => repeat(names, one, other)
    :clash(one, other) => {
      if refutation.steps.last() is some(last)
          and last.fact == one
          and last.reason is :by_law(inference) {
        if broken_law(names, inference, other) is some(text) { return text }
      }

      "{names.cell(one.cell())} is both {names.of(one.product)} and {names.of(other.product)}"
    }
    :no_option(split) => dead_end(names, split.choice)
  }
}

fn repeat(names: Names, one: Fact, other: Fact) -> Text {
  line = if one.row == other.row {
    "row {names.of(one.row)}"
  } else {
    "column {names.of(one.column)}"
  }

  places = "{names.cell(one.cell())} and {names.cell(other.cell())}"
  "{line} has {names.of(one.product)} twice, at {places}"
}

// Sets the two sides of a law against each other, when the cell that it gives already has `found`.
fn broken_law(names: Names, inference: Inference, found: Fact) -> Text? {
  (actual, due) = (names.of(found.product), names.of(inference.conclusion().product))
  match inference {
    :left_identity(e, _) | :right_identity(e, _) =>
      "{names.fact(found)}, but {names.of(e)} is the identity"
    :idempotent(_) => "{names.fact(found)}, but {due} has to be its own square"
    :mirror(fact) => "{names.fact(fact)}, but {names.fact(found)}"
    :left_side(it) => names.unequal_groupings(it.a, it.b, it.c, found.product, it.abc)
    :right_side(it) => names.unequal_groupings(it.a, it.b, it.c, it.abc, found.product)
    :left_of_spread(it) => "{gathered(names, it)} = {actual}, but {spread(names, it)} = {due}"
    :right_of_spread(it) => "{gathered(names, it)} = {due}, but {spread(names, it)} = {actual}"
    :first_pair(_) | :second_pair(_) => none
  }
}

fn dead_end(names: Names, choice: Choice) -> Text {
  match choice {
    :product(cell) => "nothing can go in {names.cell(cell)}"
    :place_in_row(a, b) => "row {names.of(a)} has no place for {names.of(b)}"
    :place_in_column(a, b) => "column {names.of(a)} has no place for {names.of(b)}"
    :inverse(a, _) => "{names.of(a)} can't have an inverse"
  }
}
