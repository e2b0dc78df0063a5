// An unfinished name is what's been typed in the selected cell while it could still become a longer
// name, as 1 could become 10. Other files say what has happened, and this one decides its fate.
import ./cursor
import ./editor

pub var text = ""
pub live exists = not @text.is_empty()

type Fate = entered | dropped

// Leaving the cell enters the name. Whatever else acts on the cell takes the name's place.
pub table Ending  | fate: Fate {
  selection_moved | :entered
  focus_lost      | :entered
  escape          | :dropped
  erase_key       | :dropped
  keypad_pressed  | :dropped
  paste           | :dropped
  sheet_changed   | :dropped
}

// A name is entered as soon as no other begins with it, and refused as soon as none does.
pub fn add(character: Str) {
  @text += character
  matches = editor.names.starting_with(@text)
  is_finished = matches is [only] and editor.names.of(only) == @text
  if is_finished or matches.is_empty() { enter_or_refuse() }
}

// Returns false if the name was refused.
pub fn end(ending: Ending) -> ignorable Bool {
  if @exists and ending.fate == :entered { return enter_or_refuse() }
  @text = ""
  true
}

fn enter_or_refuse() -> ignorable Bool {
  name = copy @text
  @text = ""
  product = editor.names.find(name) else {
    cursor.complain("No element is called “{name}”.")
    return false
  }

  cursor.enter(product)
  true
}

task end_when_the_sheet_changes {
  restart on editor.current

  end(:sheet_changed)
}

// A press would take the focus from the table before its click, and so enter the name. Inside this,
// the table keeps the focus. The style sheet does the same for a disabled button.
// allow(a11y): From the keyboard, Escape drops an unfinished name.
pub view KeypadArea(children: view(), ...div) {
  <div
    role="group"
    class.keeps-focus={@exists}
    on.mousedown={if @exists { event.prevent_default() }}
    on.click={end(:keypad_pressed)}
    ...
  >
    children()
  </div>
}
