// What a crash took comes back a moment after the page opens, over anything saved meanwhile.
import ./saving

// Waits until that can no longer happen, and returns true if the sheet was replaced by then.
pub fn replaces_sheet() -> Bool {
  before = saving.outside_changes

  // There's no such file. A tab's calls on files happen in order, and the recovery is its first.
  _ = await Storage.get_file("sheet")
  saving.outside_changes != before
}
