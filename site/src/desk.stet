// The page's state: the sheet that's being worked on, which is saved at every change.
import storage
import extra/undo
import widgets/dialog
import ./examples { Example }
import ./rules/field { Field }
import ./rules/sheet { Sheet }
import ./rules/tally { read_sheet }

var history = undo.History<Sheet>.new(max_steps: 200)

// The field that the latest change was typed in, until it's left. That typing is one step to undo.
var typing_in: Field? = none

// How often the sheet has been replaced by another tab, or by what a crash had taken.
var outside_changes = 0

// Earlier versions of the page saved here. It's only read, and stands in until the next change.
live older = storage.slot("sheet", Example.close_count.sheet())

// Only `:unsent` outlasts a crash of the browser. Undo mustn't erase what another tab has entered.
// A slot won't save its default over text that it can't read, so that mustn't be an example.
live saved =
  storage.slot("sheet", Sheet.blank(), area: :unsent, on.outside_change: note_outside_change())

// The newest saved sheet can't be read, and there has been no change since, even one that failed to
// save. Its text stays until a change replaces it, so this outlasts a reload.
pub live is_lost = (@saved.is_unreadable and not @saved.has_failed)
  or (@saved.found is none and @older.is_unreadable)

pub live current = if @saved.found is none and not @is_lost { @older.value } else { @saved.value }
pub live reading = read_sheet(@current)
pub live can_undo = @history.can_undo()
pub live can_redo = @history.can_redo()

pub fn change(make_change: fn(edit Sheet)) {
  var changed = copy @current
  @history.change(edit changed, make_change)
  save(changed)
}

pub fn type_in(field: Field, text: Str) {
  var changed = copy @current
  field.write(edit changed, text)
  if @typing_in != field { @history.record(@current) }
  save(changed)
  @typing_in = field
}

pub fn leave_field() { @typing_in = none }

pub fn step_back() {
  var changed = copy @current
  if @history.undo(edit changed) { save(changed) }
}

pub fn step_forward() {
  var changed = copy @current
  if @history.redo(edit changed) { save(changed) }
}

pub const replacement_warning = "This replaces the figures that you’ve entered."

pub fn would_lose_work(other: Sheet) -> Bool {
  is_example = Example.all.any(example => example.sheet() == @current)
  not is_example and @current != Sheet.blank() and @current != other
}

// Returns false if the person would rather keep their own figures.
pub fn replace_with(other: Sheet, question: Str) -> Bool {
  if would_lose_work(other) {
    agrees = await dialog.confirm(question, replacement_warning, "Replace", "Keep mine")
    if not agrees { return false }
  }

  change(it => it = other)
  true
}

// What a crash took comes back a moment after the page opens, over anything saved meanwhile. This
// waits until that can no longer happen, and returns true if the sheet was replaced by then.
pub fn wait_for_recovery() -> Bool {
  before = @outside_changes

  // There's no such file. A tab's calls on files happen in order, and the recovery is its first.
  _ = await Storage.get_file("sheet")
  @outside_changes != before
}

fn save(changed: Sheet) {
  @saved.set(changed)
  @typing_in = none
}

fn note_outside_change() {
  @outside_changes += 1
  @history.clear()
  @typing_in = none
}
