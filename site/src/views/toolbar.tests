import test_tabs { open_tab }
import ../steps { legend }

with test_tabs

test "a count can be entered from nothing" {
  tab = open_tab("/")
  tab.click("New count")
  expect tab.is_focused("Election")
  expect tab.is_visible("Enter the number of seats, and then each list’s votes.")
  tab.type("Seats to fill", "3")
  for i, votes in ["600", "190", "110"] { tab.type("Votes for list {i + 1}", votes) }
  expect legend(tab) == "List 1 3, List 2 0, List 3 0"
  tab.type("Alliance of list 2", "A")
  tab.type("Alliance of list 3", "A")
  expect legend(tab) == "List 1 2, List 2 1, List 3 0"
}
