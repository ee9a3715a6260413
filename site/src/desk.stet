// The page's state: the sheet that's being worked on, which is saved at every change.
import storage
import ./examples
import ./rules/sheet { Sheet }
import ./rules/tally { read_sheet }

live saved = storage.slot("sheet", examples.close_count())

pub live current = @saved.value
pub live reading = read_sheet(@current)

pub fn change(make_change: fn(edit Sheet)) {
  var changed = copy @current
  make_change(edit changed)
  @saved.set(changed)
}
