import test_tabs { css, open_tab }
import ../steps { five_seats, open_sheet, paste_into, thirty_seats }

with test_tabs

test "pasted candidates are counted, and one Undo or removing them brings back the typed votes" {
  tab = open_sheet(five_seats())
  paste_into(tab, 3, "Huber;600\n\nImhof\t35")
  expect tab.count(css("dialog")) == 0 and tab.has_text("Candidates of list 3", "2 candidates")
  expect tab.value("Name of candidate 2 of list 3") == "Imhof"
  expect tab.value("Votes for list 3") == "635" and tab.count(css(".verdict.is-provisional")) == 1
  expect tab.is_visible("No additional votes are entered for West, so this result is provisional.")
  if each(true, false) {
    tab.click("Undo")
  } else {
    tab.type("Additional votes for list 3", "0")
    expect tab.count(css(".verdict.is-provisional")) == 0
    for number in [2, 1] { tab.click("Remove candidate {number} of list 3") }
  }

  expect tab.value("Votes for list 3") == "700" and tab.count(css(".candidate")) == 0
}

test "a paste with a third column adds nobody, and can be mended" {
  tab = open_sheet(five_seats())
  paste_into(tab, 3, "Huber;600\nImhof;35;4")
  expect tab.has_text(css("dialog .alert"), "Nobody was added, since line 2 has a third column.")
  expect tab.value("Votes for list 3") == "700" and tab.count(css(".candidate")) == 0
  tab.type("Candidates, one to a line", "Huber;600\nImhof;35")
  expect tab.count(css("dialog .alert")) == 0
  tab.click("Add them")
  expect tab.value("Votes for list 3") == "635"
}

test "a paste that would take a list past 200 adds nobody" {
  tab = open_sheet(five_seats())
  paste_into(tab, 1, "Huber;1\n".repeat(197))
  expect tab.has_text(css("dialog .alert"), "room for 196 more, and the paste has 197 candidates.")
  tab.click("Cancel")
  expect tab.value("Votes for list 1") == "3’000" and tab.is_disabled("Undo")
}

test "a paste keeps what another tab has entered meanwhile" {
  first = open_sheet(five_seats())
  second = open_tab("/")
  for tab in [first, second] { tab.click("Candidates of list 2") }
  first.click("Paste candidates into list 2")
  first.paste("Candidates, one to a line", "Huber;7")
  second.type("Votes for candidate 1 of list 2", "810")
  first.click("Add them")
  expect first.value("Votes for list 2") == "2’017" and second.value("Votes for list 2") == "2’017"
}

test "a paste with a total adds nobody" {
  tab = open_sheet(thirty_seats(""))
  paste_into(tab, 4, "Huber;250\nImhof;100\nTotal;350")
  for total in ["TOTAL:", "Total Stimmen", "totale", "Summe"] {
    expect tab.texts(css("dialog .alert"))
      == ["Nobody was added, since line 3 looks like a total. Paste just the candidates."]
    tab.type("Candidates, one to a line", "Huber;250\nImhof;100\n{total};350")
    tab.click("Add them")
  }

  expect tab.has_text(css("dialog .alert"), "line 3 looks like a total")
  tab.click("Cancel")
  expect tab.value("Votes for list 4") == "400" and tab.is_disabled("Undo")
}

test "a name that's only like a total can be pasted, and any name can be typed" {
  name = each("Summermatter", "Anna Summe")
  tab = open_sheet(thirty_seats(""))
  paste_into(tab, 4, "Huber;250\nImhof;100\n{name};350")
  third = "Name of candidate 3 of list 4"
  expect tab.has_text("Candidates of list 4", "3 candidates") and tab.value(third) == name
  tab.type(third, "Total")
  expect tab.value(third) == "Total" and tab.value("Votes for list 4") == "700"

  // A name that's on the list already doesn't stand in the way of a paste.
  tab.click("Paste candidates into list 4")
  tab.paste("Candidates, one to a line", "Jost;1")
  tab.click("Add them")
  expect tab.value("Votes for list 4") == "701"
}
