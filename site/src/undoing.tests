// Undo and Redo, by key and by button.
import test_tabs
import ./steps {
  elected, five_seats, legend, move_to_chromium, open_sheet, rows, seats_without_quorum,
  thirty_seats,
}

with test_tabs

test "Ctrl+Z brings back a removed list, and leaves the votes that were typed before" {
  set_time_limit(120s)
  tab = open_sheet(thirty_seats(""))
  move_to_chromium(tab)
  tab.press("ctrl+z")
  expect legend(tab) == seats_without_quorum and tab.value("Votes for list 2") == "3000"
  tab.type("Votes for list 2", "3600")
  tab.click("Remove list 4")
  tab.press("ctrl+z")
  expect tab.value("Votes for list 2") == "3600" and tab.value("Votes for list 4") == "400"
  expect legend(tab) == "Nord 15, Ost 10, Süd 4, West 1"
  tab.press("ctrl+shift+z")
  expect legend(tab) == "Nord 15, Ost 11, Süd 4"
  for _ in 0..2 { tab.press("ctrl+z") }
  expect legend(tab) == seats_without_quorum and tab.value("Votes for list 2") == "3000"
}

test "Ctrl+Z brings back a removed candidate, and in the paste box works on just its text" {
  set_time_limit(120s)
  tab = open_sheet(five_seats())
  move_to_chromium(tab)
  for list in 1..=3 { tab.click("Candidates of list {list}") }
  tab.type("Votes for candidate 2 of list 1", "710")
  tab.click("Remove candidate 3 of list 2")
  tab.press("ctrl+z")
  expect rows(tab, ".slate-1") == [
    "1 | Amstutz | 900 | elected",
    "2 | Berger | 710 | elected",
    "3 | Caduff | 550 | elected",
    "4 | Dubois | 547 | substitute",
  ]
  expect tab.value("Name of candidate 3 of list 2") == "Graf"

  shown = elected(tab)
  box = "Candidates, one to a line"
  tab.click("Paste candidates into list 3")
  tab.type(box, "Huber")
  for _ in 0..10 { tab.press("ctrl+z") }
  expect tab.value(box) == ""
  for _ in 0..10 { tab.press("ctrl+shift+z") }
  expect tab.value(box) == "Huber"
  tab.click("Cancel")
  expect elected(tab) == shown and tab.value("Votes for candidate 2 of list 1") == "710"
}

test "coming back to a field starts a new step" {
  tab = open_sheet(thirty_seats(""))
  ost = "Votes for list 2"
  tab.type(ost, "3600")
  tab.click("Swiss worksheet")
  tab.press_in(ost, "end")
  tab.press("1")
  expect tab.value(ost) == "36001"
  for (button, votes) in [("Undo", "3600"), ("Undo", "3000"), ("Redo", "3600"), ("Redo", "36001")] {
    tab.click(button)
    expect tab.value(ost) == votes
  }
}
