// Makes random edits on the page, and compares what it shows after each with brute force.
import test_tabs { BrowserTab, css }
import ../algebra/laws { Law }
import ../algebra/operation { Fact }
import ../logic/theory { Theory }
import ../names
import ../test_support/brute_force
import ../test_support/drawn { ElementOfThree }
import ../test_support/page_helpers { cell, open_empty, type_at }

with test_tabs

const size = 3

type Edit =
  | enter(ElementOfThree, ElementOfThree, ElementOfThree)
  | clear_typed(ElementOfThree)
  | toggle(Law)
  | move_identity(ElementOfThree)
  | undo

type Edits = List<Edit> where 8 <= it.size <= 16

data Model { theory: Theory, typed: List<Fact> = [] }

fn make(tab: BrowserTab, edit model: Model, change: Edit) {
  match change {
    :enter(a, b, product) => {
      type_at(tab, a, b, names.usual[product])
      if model.typed.has(Fact(a, b, product)) { return }
      model.typed.retain(it => it.row != a or it.column != b)
      model.typed.push(Fact(a, b, product))
    }
    :clear_typed(which) => if not model.typed.is_empty() {
      fact = model.typed.remove(which % model.typed.size)
      tab.click(cell(fact.row, fact.column))
      tab.press("delete")
    }
    :toggle(law) => {
      tab.click(law.title)
      model.theory.ticked = Law.all.filter(it => model.theory.ticked.has(it) != (it == law))
    }
    :move_identity(e) => if model.theory.requires(:identity) {
      tab.type("Which element is the identity", names.usual[e])
      model.theory.identity = e
    }
    :undo => tab.press_in(css("#grid"), "ctrl+z")
  }
}

fn expect_shown(tab: BrowserTab, model: Model) {
  shared = brute_force.shared_products(model.theory, model.typed)
  expect tab.is_visible("This table can't be finished") == (shared is none)
  expect tab.is_visible("Contradiction") == (shared is none)
  expect tab.is_visible(css("#report")) == (shared?.size == size * size)
  expect tab.count(css(".is-typed")) == model.typed.size

  blamed = model.typed.filter(
    it => shared is none and tab.is_visible(css("#cell-{it.row}-{it.column}.blamed"))
  )
  expect tab.count(css(".blamed")) == blamed.size
  filled = shared else {
    expect not brute_force.can_finish(model.theory, blamed)
    return
  }

  var cells: List<Text> = List.filled(size * size, "")
  for it in filled { cells[it.row * size + it.column] = names.usual[it.product] }
  expect tab.texts(css("#grid td")) == cells
}

test "after each edit, the page shows just what follows from the typed cells" (
  laws: [Law; 2],
  edits: Edits,
) {
  set_time_limit(120s)
  var model = Model { theory: Theory { size, ticked: Law.all.filter(it => laws.has(it)) } }
  var history = List<Model>()
  tab = open_empty(size, model.theory.ticked)
  for change in edits {
    before = copy model
    make(tab, edit model, change)
    if change == :undo {
      model = history.pop() else before
    } else if model != before {
      history.push(before)
    }

    expect_shown(tab, model)
  }
}
