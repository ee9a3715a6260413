import test_tabs { BrowserTab, open_tab }

with test_tabs

// A browser that's killed loses its latest saves in every area but `:unsent`. This loses them all.
fn crash(tab: BrowserTab) {
  for area in [test_tabs.TabStorageArea.local, :device, :session, :tab] {
    for key in tab.stored_keys(area) { tab.store(area, key, none, is_heard: false) }
  }

  tab.reload()
}

test "a correction outlasts a crash of the browser" {
  tab = open_tab("/")
  tab.type("Votes for list 5", "1157")
  crash(tab)
  expect tab.value("Votes for list 5") == "1157"
}
