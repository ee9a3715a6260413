import json
import test_tabs { css }
import ./edits { Edit, form, make }
import ./examples { Example }
import ./steps {
  elected, five_seats, legend, link_to, move_to_chromium, open_count, open_sheet, rows,
  seats_without_quorum, thirty_seats,
}

with test_tabs

test "Ctrl+Z brings back a removed list, and leaves the votes that were typed before" {
  set_time_limit(120s)
  tab = open_sheet(thirty_seats(""))
  move_to_chromium(tab)
  tab.press("ctrl+z")
  expect legend(tab) == seats_without_quorum and tab.value("Votes for list 2") == "3000"
  tab.type("Votes for list 2", "3600")
  tab.click("Remove list 4")
  tab.press("ctrl+z")
  expect tab.value("Votes for list 2") == "3600" and tab.value("Votes for list 4") == "400"
  expect legend(tab) == "Nord 15, Ost 10, Süd 4, West 1"
  tab.press("ctrl+shift+z")
  expect legend(tab) == "Nord 15, Ost 11, Süd 4"
  for _ in 0..2 { tab.press("ctrl+z") }
  expect legend(tab) == seats_without_quorum and tab.value("Votes for list 2") == "3000"
}

test "Ctrl+Z brings back a removed candidate, and in the paste box works on just its text" {
  set_time_limit(120s)
  tab = open_sheet(five_seats())
  move_to_chromium(tab)
  for list in 1..=3 { tab.click("Candidates of list {list}") }
  tab.type("Votes for candidate 2 of list 1", "710")
  tab.click("Remove candidate 3 of list 2")
  tab.press("ctrl+z")
  expect rows(tab, ".slate-1") == [
    "1 | Amstutz | 900 | elected",
    "2 | Berger | 710 | elected",
    "3 | Caduff | 550 | elected",
    "4 | Dubois | 547 | substitute",
  ]
  expect tab.value("Name of candidate 3 of list 2") == "Graf"

  shown = elected(tab)
  box = "Candidates, one to a line"
  tab.click("Paste candidates into list 3")
  tab.type(box, "Huber")
  for _ in 0..10 { tab.press("ctrl+z") }
  expect tab.value(box) == ""
  for _ in 0..10 { tab.press("ctrl+shift+z") }
  expect tab.value(box) == "Huber"
  tab.click("Cancel")
  expect elected(tab) == shown and tab.value("Votes for candidate 2 of list 1") == "710"
}

const undo_and_redo_keys: List<(Text, Text)> = [
  ("ctrl+z", "ctrl+shift+z"),
  ("meta+z", "meta+shift+z"),
  ("ctrl+z", "ctrl+y"),
]

test "the keys undo and redo just the last change of any kind, wherever the focus is" {
  set_time_limit(120s)
  change = each(Edit.all.filter(it => it is not (:undo | :redo)))
  tab = open_count(2, [("Ost", 600, none), ("West", 190, none)])
  move_to_chromium(tab)
  tab.type("Votes for list 1", "4000")
  before = form(tab)
  make(tab, change)
  after = form(tab)

  // At first, the focus is wherever the change has left it.
  for i, place in [none, some("Votes for list 1"), some("Method"), some("Copy link")] {
    (undo_key, redo_key) = undo_and_redo_keys[i % undo_and_redo_keys.size]
    if place is some(target) { tab.focus(target) }
    tab.press(undo_key)
    expect form(tab) == before
    tab.press(redo_key)
    expect form(tab) == after
  }
}

test "the keys leave the sheet alone while any dialog is open" {
  set_time_limit(120s)
  tab = open_count(2, [("Ost", 600, none), ("West", 190, none)])
  move_to_chromium(tab)
  for button in ["Candidates of list 2", "Add a list"] { tab.click(button) }
  tab.type("Votes for list 1", "4000")
  tab.type("Votes for list 3", "25")
  tab.click("Undo")
  entered = tab.stored(:unsent, "sheet")
  match each("paste", "recount", "question", "link") {
    "paste" => tab.click("Paste candidates into list 2")
    "recount" => tab.click("Try +1’811 for West")
    "question" => tab.click("New count")
    else => tab.visit(link_to(json.encode(Example.village_tie.sheet())))
  }

  for has_left_controls in [false, true] {
    if has_left_controls { tab.click(css("dialog h2")) }
    for key in ["ctrl+z", "meta+z", "ctrl+shift+z", "ctrl+y"] {
      tab.press(key)
      expect tab.count(css("dialog")) == 1 and tab.stored(:unsent, "sheet") == entered
    }
  }
}
