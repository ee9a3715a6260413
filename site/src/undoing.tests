import random
import test_tabs { BrowserTab, css, open_tab }
import ./steps {
  example_seats, five_seats, legend, list_with, list_without, open_sheet, seats_with_quorum,
  seats_without_quorum, thirty_seats,
}

with test_tabs

test "undo takes back a removal, or a run of typing" {
  tab = open_tab("/")
  for typed in ["5", "50", "500"] { tab.type("Votes for list 2", typed) }
  tab.click("Remove list 1")
  tab.click("Undo")
  expect tab.value("Votes for list 2") == "500"
  tab.click("Undo")
  expect legend(tab) == example_seats and tab.is_disabled("Undo")
  tab.click("Redo")
  expect tab.value("Votes for list 2") == "500"
  tab.type("Votes for list 2", "501")
  expect tab.is_disabled("Redo")
}

test "typing in each of a list's fields is a step of its own to undo" {
  tab = open_sheet(five_seats())
  tab.click("Candidates of list 1")
  for typed in ["8", "80", "800"] { tab.type("Votes for candidate 1 of list 1", typed) }
  tab.type("Votes for candidate 2 of list 1", "690")
  tab.type("Additional votes for list 1", "302")
  for sum in ["2’889", "2’890", "2’900"] {
    expect tab.value("Votes for list 1") == sum
    tab.click("Undo")
  }

  expect tab.value("Votes for list 1") == "3’000" and tab.is_disabled("Undo")
}

test "entering a quorum is one step to undo" {
  tab = open_sheet(thirty_seats(""))
  for typed in ["1", "", "5"] { tab.type("Quorum in %", typed) }
  tab.click("Undo")
  expect tab.value("Quorum in %") == "" and legend(tab) == seats_without_quorum
  tab.click("Redo")
  expect tab.value("Quorum in %") == "5" and legend(tab) == seats_with_quorum
}

test "undo can't erase another tab's work" {
  (first, second) = (open_tab("/"), open_tab("/"))
  first.type("Votes for list 1", "1")
  second.type("Votes for list 2", "2")
  expect first.is_disabled("Undo") and first.value("Votes for list 2") == "2"
}

test "coming back to a field starts a new step" {
  tab = open_sheet(thirty_seats(""))
  ost = "Votes for list 2"
  tab.type(ost, "3600")
  tab.click("Swiss worksheet")
  tab.press_in(ost, "end")
  tab.press("1")
  expect tab.value(ost) == "36001"
  for (button, votes) in [("Undo", "3600"), ("Undo", "3000"), ("Redo", "3600"), ("Redo", "36001")] {
    tab.click(button)
    expect tab.value(ost) == votes
  }
}

test "typing after an Undo is a new step, even if the field wasn't left" {
  tab = open_sheet(thirty_seats(""))
  nord = "Votes for list 1"
  tab.type(nord, "5100")
  for key in ["ctrl+z", "end", "7"] { tab.press(key) }
  expect tab.value(nord) == "50007" and tab.is_disabled("Redo")
  tab.press("ctrl+z")
  expect tab.value(nord) == "5000" and tab.is_disabled("Undo")
}

test "Undo keeps the last 200 steps" {
  set_time_limit(120s)
  tab = open_sheet(thirty_seats(""))
  for title in 1..=201 {
    tab.type(css("#title"), "{title}")
    tab.press("tab")
  }

  for _ in 0..200 { tab.click(css("[aria-label=Undo]")) }
  expect tab.is_disabled("Undo") and tab.value("Election") == "1"
}

table Input        | label: Str {
  title            | "Election"
  seats            | "Seats to fill"
  quorum           | "Quorum in %"
  name             | "Name of list 2"
  votes            | "Votes for list 2"
  candidate        | "Name of candidate 1 of list 1"
  candidate_votes  | "Votes for candidate 1 of list 1"
  additional_votes | "Additional votes for list 1"
}

type Move =
  | key
  | two_keys
  | key_elsewhere
  | leave
  | add_list
  | undo_key
  | undo_button
  | redo_key
  | redo_button

fn saved(tab: BrowserTab) -> Text { tab.stored(:unsent, "sheet") else panic("nothing is saved") }

test "a step is one visit's typing or one other change, and Undo and Redo move by just that" {
  set_time_limit(120s)

  // Opening the page is slow, so each field has one long session, in which most keys are its own.
  usual = each(Input.all)
  var rng = random.new(u64(Int(usual)))
  tab = open_sheet(Sheet {
    seats: "1",
    entries: [list_with("Nord", [("Amstutz", 9)], 3), list_without("Ost", 7)],
  })

  tab.click("Candidates of list 1")

  // The sheet after each step, which of those is shown, and the field whose step is still open.
  var states: List<Text> = [saved(tab)], at = 0, visited: Input? = none
  for _ in 0..80 {
    move = Move.all[rng.below(Move.all.size)]
    match move {
      :key | :two_keys | :key_elsewhere => {
        field = if move == :key_elsewhere { Input.all[rng.below(Input.all.size)] } else { usual }
        tab.press_in(field.label, "end")
        for _ in 0..if move == :two_keys { 2 } else { 1 } { tab.press("1") }
        if visited != field { at += 1 }
        states = states[..at] + [saved(tab)]
        visited = field
        continue
      }
      :leave => tab.focus("Copy link")
      :add_list => {
        tab.click("Add a list")
        at += 1
        states = states[..at] + [saved(tab)]
      }
      :undo_key | :undo_button => {
        if at == 0 { continue }
        if move == :undo_key { tab.press("ctrl+z") } else { tab.click("Undo") }
        at -= 1
      }
      :redo_key | :redo_button => {
        if at == states.size - 1 { continue }
        if move == :redo_key { tab.press("ctrl+y") } else { tab.click("Redo") }
        at += 1
      }
    }

    visited = none
    expect saved(tab) == states[at]
  }

  for step in reverse states[..at] {
    tab.click("Undo")
    expect saved(tab) == step
  }

  expect tab.is_disabled("Undo")
}
