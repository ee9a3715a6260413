// Undo and Redo, by key and by button.
import random
import test_tabs { BrowserTab, css }
import ./rules/sheet { Sheet }
import ./steps {
  elected, five_seats, legend, list_with, list_without, move_to_chromium, open_sheet, rows,
  seats_without_quorum, thirty_seats,
}

with test_tabs

test "Ctrl+Z brings back a removed list, and leaves the votes that were typed before" {
  set_time_limit(120s)
  tab = open_sheet(thirty_seats(""))
  move_to_chromium(tab)
  tab.press("ctrl+z")
  expect legend(tab) == seats_without_quorum and tab.value("Votes for list 2") == "3000"
  tab.type("Votes for list 2", "3600")
  tab.click("Remove list 4")
  tab.press("ctrl+z")
  expect tab.value("Votes for list 2") == "3600" and tab.value("Votes for list 4") == "400"
  expect legend(tab) == "Nord 15, Ost 10, Süd 4, West 1"
  tab.press("ctrl+shift+z")
  expect legend(tab) == "Nord 15, Ost 11, Süd 4"
  for _ in 0..2 { tab.press("ctrl+z") }
  expect legend(tab) == seats_without_quorum and tab.value("Votes for list 2") == "3000"
}

test "Ctrl+Z brings back a removed candidate, and in the paste box works on just its text" {
  set_time_limit(120s)
  tab = open_sheet(five_seats())
  move_to_chromium(tab)
  for list in 1..=3 { tab.click("Candidates of list {list}") }
  tab.type("Votes for candidate 2 of list 1", "710")
  tab.click("Remove candidate 3 of list 2")
  tab.press("ctrl+z")
  expect rows(tab, ".slate-1") == [
    "1 | Amstutz | 900 | elected",
    "2 | Berger | 710 | elected",
    "3 | Caduff | 550 | elected",
    "4 | Dubois | 547 | substitute",
  ]
  expect tab.value("Name of candidate 3 of list 2") == "Graf"

  shown = elected(tab)
  box = "Candidates, one to a line"
  tab.click("Paste candidates into list 3")
  tab.type(box, "Huber")
  for _ in 0..10 { tab.press("ctrl+z") }
  expect tab.value(box) == ""
  for _ in 0..10 { tab.press("ctrl+shift+z") }
  expect tab.value(box) == "Huber"
  tab.click("Cancel")
  expect elected(tab) == shown and tab.value("Votes for candidate 2 of list 1") == "710"
}

test "coming back to a field starts a new step" {
  tab = open_sheet(thirty_seats(""))
  ost = "Votes for list 2"
  tab.type(ost, "3600")
  tab.click("Swiss worksheet")
  tab.press_in(ost, "end")
  tab.press("1")
  expect tab.value(ost) == "36001"
  for (button, votes) in [("Undo", "3600"), ("Undo", "3000"), ("Redo", "3600"), ("Redo", "36001")] {
    tab.click(button)
    expect tab.value(ost) == votes
  }
}

test "typing after an Undo is a new step, even if the field wasn't left" {
  tab = open_sheet(thirty_seats(""))
  nord = "Votes for list 1"
  tab.type(nord, "5100")
  for key in ["ctrl+z", "end", "7"] { tab.press(key) }
  expect tab.value(nord) == "50007" and tab.is_disabled("Redo")
  tab.press("ctrl+z")
  expect tab.value(nord) == "5000" and tab.is_disabled("Undo")
}

test "Undo keeps the last 200 steps" {
  set_time_limit(120s)
  tab = open_sheet(thirty_seats(""))
  for title in 1..=201 {
    tab.type(css("#title"), "{title}")
    tab.press("tab")
  }

  for _ in 0..200 { tab.click(css("[aria-label=Undo]")) }
  expect tab.is_disabled("Undo") and tab.value("Election") == "1"
}

table Input        | label: Str {
  title            | "Election"
  seats            | "Seats to fill"
  quorum           | "Quorum in %"
  name             | "Name of list 2"
  votes            | "Votes for list 2"
  candidate        | "Name of candidate 1 of list 1"
  candidate_votes  | "Votes for candidate 1 of list 1"
  additional_votes | "Additional votes for list 1"
}

type Move =
  | key
  | two_keys
  | key_elsewhere
  | leave
  | add_list
  | undo_key
  | undo_button
  | redo_key
  | redo_button

fn saved(tab: BrowserTab) -> Text { tab.stored(:unsent, "sheet") else panic("nothing is saved") }

test "a step is one visit's typing or one other change, and Undo and Redo move by just that" {
  set_time_limit(120s)

  // Opening the page is slow, so each field has one long session, in which most keys are its own.
  usual = each(Input.all)
  var rng = random.new(u64(Int(usual)))
  tab = open_sheet(Sheet {
    seats: "1",
    entries: [list_with("Nord", [("Amstutz", 9)], 3), list_without("Ost", 7)],
  })

  tab.click("Candidates of list 1")

  // The sheet after each step, which of those is shown, and the field whose step is still open.
  var states: List<Text> = [saved(tab)], at = 0, visited: Input? = none
  for _ in 0..80 {
    move = Move.all[rng.below(Move.all.size)]
    match move {
      :key | :two_keys | :key_elsewhere => {
        field = if move == :key_elsewhere { Input.all[rng.below(Input.all.size)] } else { usual }
        tab.press_in(field.label, "end")
        for _ in 0..if move == :two_keys { 2 } else { 1 } { tab.press("1") }
        if visited != field { at += 1 }
        states = states[..at] + [saved(tab)]
        visited = field
        continue
      }
      :leave => tab.focus("Copy link")
      :add_list => {
        tab.click("Add a list")
        at += 1
        states = states[..at] + [saved(tab)]
      }
      :undo_key | :undo_button => {
        if at == 0 { continue }
        if move == :undo_key { tab.press("ctrl+z") } else { tab.click("Undo") }
        at -= 1
      }
      :redo_key | :redo_button => {
        if at == states.size - 1 { continue }
        if move == :redo_key { tab.press("ctrl+y") } else { tab.click("Redo") }
        at += 1
      }
    }

    visited = none
    expect saved(tab) == states[at]
  }

  for step in reverse states[..at] {
    tab.click("Undo")
    expect saved(tab) == step
  }

  expect tab.is_disabled("Undo")
}
