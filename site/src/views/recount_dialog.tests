import test_tabs { css, open_tab }
import ../steps { example_seats, five_seats, legend, open_count, open_sheet, thirty_seats }

with test_tabs

test "a margin can be tried without changing the count" {
  tab = open_tab("/")
  tab.click("Try +232 for Grüne")
  expect tab.is_visible("If Grüne had 232 more votes")
  expect tab.has_text(css("dialog"), "Counted again with 2’107 in place of 1’875.")
  expect tab.texts(css("dialog li")) == ["SP 4 → 3", "Grüne 1 → 2"]
  expect tab.texts(css("dialog .seat:not(.faded) text")).join(" ") == "SP SP SP Grüne Grüne"
  tab.press("escape")
  tab.click("Try −72 for FDP")
  expect tab.texts(css("dialog li")) == ["Dorfliste 0 → 0 or 1", "FDP 3 → 2 or 3"]
  tab.click("Back to the count")
  expect tab.count(css("dialog")) == 0 and legend(tab) == example_seats
}

test "a trial changes the right list when allies aren't next to each other on the sheet" {
  tab = open_count(3, [("Nord", 190, 0), ("Ost", 600, none), ("Süd", 110, 0)])
  tab.click("Try +81 for Süd")
  expect tab.texts(css("dialog li")) == ["Nord 1 → 0", "Süd 0 → 1"]
}

test "a trial can take away the only votes" {
  tab = open_count(2, [("Nord", 5, none)])
  tab.click("Try −5 for Nord")
  expect tab.is_visible("No list would have a vote, so no seat would be awarded.")
}

test "a trial ends if another tab removes its list" {
  (first, second) = (open_tab("/"), open_tab("/"))
  first.click("Try −203 for SVP")
  second.click("Remove list 7")
  expect first.count(css("dialog")) == 0 and first.count(css(".legend li")) == 6
}

test "a trial changes the party votes of a list with candidates, and names none of them" {
  tab = open_sheet(five_seats())
  tab.click("Try +1’001 for Ost")
  expect tab.has_text(css("dialog"), "Counted again with 3’001 in place of 2’000.")
  expect tab.texts(css("dialog li")) == ["Nord 3 → 2", "Ost 2 → 3"]
  expect not tab.has_text(css("dialog"), "Graf")
  tab.press("escape")

  // This is more than its additional votes.
  tab.click("Try −500 for Ost")
  expect tab.texts(css("dialog li")) == ["Nord 3 → 3 or 4", "Ost 2 → 1 or 2"]
}

test "a trial has the same quorum, which it can bring a list up to" {
  tab = open_sheet(thirty_seats("5"))
  tab.click("Try +106 for West")
  expect tab.texts(css("dialog li")) == ["Nord 16 → 15", "West 0 → 1"]
}

test "a trial can take the last list below the quorum" {
  tab = open_count(3, List.filled_by(6, i => ("P{i}", if i == 0 { 125 } else { 100 }, none)))
  tab.type("Quorum in %", "20")
  tab.click("Try −1 for P0")
  expect tab.is_visible("No list would reach the quorum, so no seat would be awarded.")
}
