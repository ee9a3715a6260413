import test_tabs { css, open_tab }
import ../steps { example_seats, legend }

with test_tabs

test "a count can be entered from nothing" {
  tab = open_tab("/")
  tab.click("New count")
  expect tab.is_focused("Election")
  expect tab.is_visible("Enter the number of seats, and then each list’s votes.")
  tab.type("Seats to fill", "3")
  for i, votes in ["600", "190", "110"] { tab.type("Votes for list {i + 1}", votes) }
  expect legend(tab) == "List 1 3, List 2 0, List 3 0"
  tab.type("Alliance of list 2", "A")
  tab.type("Alliance of list 3", "A")
  expect legend(tab) == "List 1 2, List 2 1, List 3 0"
}

test "one's own figures are only replaced after a question" {
  tab = open_tab("/")
  tab.type("Votes for list 1", "4000")
  tab.click("New count")
  tab.click("Keep mine")
  expect tab.value("Votes for list 1") == "4000"
  tab.click("Examples")
  tab.click("A tie in a village")
  tab.click("Replace")
  expect legend(tab) == "Forum 1 or 2, SP 1, Mitte 1 or 2, SVP 3"
  tab.click("Undo")
  expect tab.value("Votes for list 1") == "4000"
}

test "undo takes back a removal, or a run of typing" {
  tab = open_tab("/")
  for typed in ["5", "50", "500"] { tab.type("Votes for list 2", typed) }
  tab.click("Remove list 1")
  tab.click("Undo")
  expect tab.value("Votes for list 2") == "500"
  tab.click("Undo")
  expect legend(tab) == example_seats and tab.is_disabled("Undo")
  tab.click("Redo")
  expect tab.value("Votes for list 2") == "500"
  tab.type("Votes for list 2", "501")
  expect tab.is_disabled("Redo")
}

test "undo can't erase another tab's work" {
  (first, second) = (open_tab("/"), open_tab("/"))
  first.type("Votes for list 1", "1")
  second.type("Votes for list 2", "2")
  expect first.is_disabled("Undo") and first.value("Votes for list 2") == "2"
}
