// Asks before another sheet takes the place of someone's own figures.
import widgets/dialog
import ./desk
import ./examples { Example }
import ./rules/sheet { Sheet }

pub const warning = "This replaces the figures that you’ve entered."

pub fn would_lose_work(other: Sheet) -> Bool {
  is_example = Example.all.any(example => example.sheet() == desk.current)
  not is_example and desk.current != Sheet.blank() and desk.current != other
}

// Returns false if the person would rather keep their own figures.
pub fn replace_with(other: Sheet, question: Str) -> Bool {
  if would_lose_work(other) {
    agrees = await dialog.confirm(question, warning, "Replace", "Keep mine")
    if not agrees { return false }
  }

  desk.change(it => it = other)
  true
}
