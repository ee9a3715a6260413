// The sheet that's being worked on. Every change to it is made here, so that each can be undone and
// is saved.
import ./rules/field { Field }
import ./rules/sheet { Sheet }
import ./rules/tally { read_sheet }
import ./saving
import ./undoing

pub live current = saving.latest
pub live reading = read_sheet(@current)

pub fn change(make_change: fn(edit Sheet)) {
  var changed = copy @current
  undoing.change(edit changed, make_change)
  saving.save(changed)
}

pub fn type_in(field: Field, text: Str) {
  var changed = copy @current
  undoing.type_in(edit changed, field, text)
  saving.save(changed)
}

pub fn step_back() {
  var changed = copy @current
  if undoing.step_back(edit changed) { saving.save(changed) }
}

pub fn step_forward() {
  var changed = copy @current
  if undoing.step_forward(edit changed) { saving.save(changed) }
}
