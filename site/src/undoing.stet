// The steps that Undo and Redo move through.
import extra/undo
import ./rules/field { Field }
import ./rules/sheet { Sheet }

var history = undo.History<Sheet>.new(max_steps: 200)

// The field whose typing is the latest step, until that step ends. Leaving a field ends its step,
// but the page isn't always told: text that's dropped in from another window moves no focus.
var typing_in: Field? = none

pub live can_undo = @history.can_undo()
pub live can_redo = @history.can_redo()

// Makes a change as a step of its own.
pub fn change(edit sheet: Sheet, make_change: fn(edit Sheet)) {
  @history.change(edit sheet, make_change)
  end_typing()
}

// All the typing in one visit to a field is one step.
pub fn type_in(edit sheet: Sheet, field: Field, text: Str) {
  if @typing_in != field { @history.record(sheet) }
  field.write(edit sheet, text)
  @typing_in = field
}

pub fn end_typing() { @typing_in = none }

// Returns false if there's no step to undo.
pub fn step_back(edit sheet: Sheet) -> Bool {
  has_moved = @history.undo(edit sheet)
  if has_moved { end_typing() }
  has_moved
}

// Returns false if there's no step to redo.
pub fn step_forward(edit sheet: Sheet) -> Bool {
  has_moved = @history.redo(edit sheet)
  if has_moved { end_typing() }
  has_moved
}

pub fn forget_steps() {
  @history.clear()
  end_typing()
}
