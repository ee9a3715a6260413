// Keeps the sheet in the browser's storage, which all the tabs share.
import storage
import ./examples { Example }
import ./rules/sheet { Sheet }
import ./undoing

// A slot won't save its default over text that it can't read. So the default here isn't an example,
// which then couldn't replace a damaged save.
live saved = storage.slot(
  "sheet",
  Sheet.blank(),
  // Only this area outlasts a crash of the browser.
  area: :unsent,
  on.outside_change: note_outside_change(),
)

// What the page opens on until something is saved above. That's the sheet that an earlier version
// saved here, or on a first visit the opening example. It's never written.
live fallback = storage.slot("sheet", Example.close_count.sheet())

// How often the sheet has been replaced by another tab, or by what a crash had taken.
pub var outside_changes = 0

// The newest saved sheet can't be read, and there has been no change since, even one that failed to
// save. Its text stays until a change replaces it, so this outlasts a reload.
pub live is_lost = (@saved.is_unreadable and not @saved.has_failed)
  or (@saved.found is none and @fallback.is_unreadable)

pub live latest = if @saved.found is none and not @is_lost { @fallback.value } else { @saved.value }

pub fn save(sheet: Sheet) { @saved.set(sheet) }

fn note_outside_change() {
  @outside_changes += 1

  // Otherwise Undo would erase what another tab has entered.
  undoing.forget_steps()
}
