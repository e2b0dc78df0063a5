// Puts arguments into words.
import ./algebra/operation { Element, Fact }
import ./logic/argument { Case, Refutation, Step }
import ./logic/choice { Choice }
import ./logic/inference { Inference, Spread, Triple }
import ./notation { Notation }

table rule_of(inference: Inference) -> Str {
  :left_identity(_, _) or :right_identity(_, _) => "identity"
  :idempotent(_)                                => "idempotence"
  :mirror(_)                                    => "commutativity"
  :left_side(_) or :right_side(_)               => "associativity"
  :first_pair(_) or :second_pair(_)             => "cancellation"
  :left_of_spread(_) or :right_of_spread(_)     => "self-distributivity"
}

pub fn rule(step: Step) -> Str {
  match step.reason {
    :by_law(inference) => rule_of(inference)
    :last_option(_, _) => "elimination"
  }
}

// Shows how a step gets its product, so that a reader can check it against the table.
pub fn working(notation: Notation, step: Step) -> Text {
  match step.reason {
    :by_law(inference) => law_working(notation, inference)
    :last_option(_, split) => "{question(notation, split.choice)} Every other option fails."
  }
}

fn law_working(notation: Notation, inference: Inference) -> Text {
  goal = notation.cell(inference.conclusion().cell())
  match inference {
    :left_identity(e, a) | :right_identity(e, a) =>
      "The identity {notation.of(e)} leaves {notation.of(a)} as it is."
    :idempotent(_) => "Each element is its own square."
    :mirror(fact) => "{goal} = {notation.fact(fact)}"
    :left_side(it) => "{goal} = {from_left(notation, it)}"
    :right_side(it) => "{goal} = {from_right(notation, it)}"
    :first_pair(it) => "{from_left(notation, it)} = {notation.pair(it.ab, it.c)}. Now cancel {notation.of(it.c)} on the right."
    :second_pair(it) => "{from_right(notation, it)} = {notation.pair(it.a, it.bc)}. Now cancel {notation.of(it.a)} on the left."
    :left_of_spread(it) => "{goal} = {gathered(notation, it)} = {spread(notation, it)} = {notation.fact(it.right_side())}"
    :right_of_spread(it) =>
      "{goal} = {spread(notation, it)} = {gathered(notation, it)} = {notation.fact(it.left_side())}"
  }
}

fn from_left(notation: Notation, it: Triple) -> Text {
  "{notation.grouped_left(it.a, it.b, it.c)} = {notation.grouped_right(it.a, it.b, it.c)} = "
    + notation.fact(it.right_side())
}

fn from_right(notation: Notation, it: Triple) -> Text {
  "{notation.grouped_right(it.a, it.b, it.c)} = {notation.grouped_left(it.a, it.b, it.c)} = "
    + notation.fact(it.left_side())
}

fn gathered(notation: Notation, it: Spread) -> Text { notation.grouped_left(it.a, it.b, it.c) }
fn spread(notation: Notation, it: Spread) -> Text { notation.distributed(it.a, it.b, it.c) }

pub fn question(notation: Notation, choice: Choice) -> Text {
  match choice {
    :product(cell) => "Some element has to go in {notation.cell(cell)}."
    :place_in_row(a, b) => "Row {notation.of(a)} needs {notation.of(b)} somewhere."
    :place_in_column(a, b) => "Column {notation.of(a)} needs {notation.of(b)} somewhere."
    :inverse(a, _) => "Some element has to be the inverse of {notation.of(a)}."
  }
}

pub fn case_summary(notation: Notation, choice: Choice, case: Case) -> Text {
  supposed = match choice {
    :inverse(_, _) => "it's {notation.of(case.option)}"
    else => notation.fact(choice.facts(case.option)[0])
  }

  "If {supposed}, then {conflict(notation, case.refutation)}.{twins(notation, case.option, case.twins)}"
}

fn twins(notation: Notation, option: Element, others: [Element]) -> Text {
  if others.is_empty() { return "" }
  " The same happens if {notation.of(option)} trades places with {notation.alternatives(others.sorted())}."
}

// Says what goes wrong at the end of an argument, as a clause that names the elements.
pub fn conflict(notation: Notation, refutation: Refutation) -> Text {
  match refutation.conflict {
    :clash(one, other) if one.cell() != other.cell() => repeat(notation, one, other)
    :clash(one, other) => {
      if refutation.steps.last() is some(last)
          and last.fact == one
          and last.reason is :by_law(inference) {
        if broken_law(notation, inference, other) is some(text) { return text }
      }

      "{notation.cell(one.cell())} is both {notation.of(one.product)} and {notation.of(other.product)}"
    }
    :no_option(split) => dead_end(notation, split.choice)
  }
}

fn repeat(notation: Notation, one: Fact, other: Fact) -> Text {
  line = if one.row == other.row {
    "row {notation.of(one.row)}"
  } else {
    "column {notation.of(one.column)}"
  }

  places = "{notation.cell(one.cell())} and {notation.cell(other.cell())}"
  "{line} has {notation.of(one.product)} twice, at {places}"
}

// Sets the two sides of a law against each other, when the cell that it gives already has `found`.
fn broken_law(notation: Notation, inference: Inference, found: Fact) -> Text? {
  (actual, due) = (notation.of(found.product), notation.of(inference.conclusion().product))
  match inference {
    :left_identity(e, _) | :right_identity(e, _) =>
      "{notation.fact(found)}, but {notation.of(e)} is the identity"
    :idempotent(_) => "{notation.fact(found)}, but {due} has to be its own square"
    :mirror(fact) => "{notation.fact(fact)}, but {notation.fact(found)}"
    :left_side(it) => notation.unequal_groupings(it.a, it.b, it.c, found.product, it.abc)
    :right_side(it) => notation.unequal_groupings(it.a, it.b, it.c, it.abc, found.product)
    :left_of_spread(it) => "{gathered(notation, it)} = {actual}, but {spread(notation, it)} = {due}"
    :right_of_spread(it) =>
      "{gathered(notation, it)} = {due}, but {spread(notation, it)} = {actual}"
    :first_pair(_) | :second_pair(_) => none
  }
}

fn dead_end(notation: Notation, choice: Choice) -> Text {
  match choice {
    :product(cell) => "nothing can go in {notation.cell(cell)}"
    :place_in_row(a, b) => "row {notation.of(a)} has no place for {notation.of(b)}"
    :place_in_column(a, b) => "column {notation.of(a)} has no place for {notation.of(b)}"
    :inverse(a, _) => "{notation.of(a)} can't have an inverse"
  }
}
