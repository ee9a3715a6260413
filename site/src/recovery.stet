// What a crash took comes back a moment after the page opens, over anything saved meanwhile.
import ./saving

const longest_wait = 3s

// Gives the recovery time to end, but doesn't let a slow disk hold up the page.
pub fn allow_time() {
  await race(() => await wait_until_over(), () => await sleep(longest_wait))
}

// Whether the sheet is replaced between now and the recovery's end, however long that takes.
pub fn replaces_sheet() -> Bool {
  before = saving.outside_changes
  await wait_until_over()
  saving.outside_changes != before
}

// Stet has no signal for this, so the page asks for a file that isn't there. That relies on a tab's
// calls on files being answered in order, and on the recovery being the first of them. Both were
// only observed, in Chromium, and aren't documented. test/link_after_storage_rollback should fail
// if either changes.
fn wait_until_over() { _ = await Storage.get_file("sheet") }
