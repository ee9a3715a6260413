// The page's state: the sheet that's being worked on, which is saved at every change.
import storage
import extra/undo
import widgets/dialog
import ./examples { Example }
import ./rules/sheet { Sheet }
import ./rules/tally { read_sheet }

var history = undo.History<Sheet>.new(max_steps: 200)

// The field that the latest change was typed in. A run of keys in one field is one step to undo.
var typing_in: Text? = none

// Undo mustn't erase what another tab has entered.
live saved = storage.slot("sheet", Example.close_count.sheet(), on.outside_change: forget_history())

pub live current = @saved.value
pub live reading = read_sheet(@current)
pub live can_undo = @history.can_undo()
pub live can_redo = @history.can_redo()

pub fn change(make_change: fn(edit Sheet)) {
  var changed = copy @current
  @history.change(edit changed, make_change)
  save(changed)
}

pub fn type_in(field: Str, make_change: fn(edit Sheet)) {
  var changed = copy @current
  make_change(edit changed)
  if @typing_in != field { @history.record(@current) }
  save(changed)
  @typing_in = field
}

pub fn step_back() {
  var changed = copy @current
  if @history.undo(edit changed) { save(changed) }
}

pub fn step_forward() {
  var changed = copy @current
  if @history.redo(edit changed) { save(changed) }
}

// Asks first if the sheet has someone's own figures. Returns false if they'd rather keep those.
pub fn replace_with(other: Sheet, question: Str) -> Bool {
  is_own = @current != Sheet.blank() and not Example.all.any(example => example.sheet() == @current)
  if is_own and @current != other {
    detail = "This replaces the figures that you’ve entered."
    if not await dialog.confirm(question, detail: detail, accept: "Replace", decline: "Keep mine") {
      return false
    }
  }

  change(it => it = other)
  true
}

fn save(changed: Sheet) {
  @saved.set(changed)
  @typing_in = none
}

fn forget_history() {
  @history.clear()
  @typing_in = none
}
