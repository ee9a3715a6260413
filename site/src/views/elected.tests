import test_tabs { css, open_tab }
import ../rules/sheet { Sheet }
import ../steps { five_seats, legend, list_with, open_sheet, rows, thirty_seats }

with test_tabs

test "each list's candidates are shown with their rank, votes and standing" {
  var sheet = five_seats()
  sheet.entries[0].candidates.swap(0, 3)
  tab = open_sheet(sheet)
  expect tab.texts(css(".slate h3")) == ["Nord · 3 seats", "Ost · 2 seats"]
  expect tab.texts(css(".slate p")) == [
    "2’697 for candidates + 303 additional = 3’000 party votes",
    "1’850 for candidates + 150 additional = 2’000 party votes",
  ]
  expect rows(tab, ".slate-1") == [
    "1 | Amstutz | 900 | elected",
    "2 | Berger | 700 | elected",
    "3 | Caduff | 550 | elected",
    "4 | Dubois | 547 | substitute",
  ]
  expect rows(tab, ".slate-2")
    == ["1 | Egger | 800 | elected", "2 | Frei | 600 | elected", "3 | Graf | 450 | substitute"]
}

test "candidates who are level for a seat share a rank and await a tie-break, in either order" {
  var sheet = five_seats()
  sheet.entries[0].candidates[3].votes = "550"
  sheet.entries[0].additional_votes = "300"
  if each(false, true) { sheet.entries[0].candidates.swap(2, 3) }
  tab = open_sheet(sheet)
  expect rows(tab, ".slate-1")[2..].sorted()
    == ["3 | Caduff | 550 | awaits a tie-break", "3 | Dubois | 550 | awaits a tie-break"]
  expect tab.texts(css(".account"))
    == ["4 elected + 1 awaiting a tie-break + 0 vacant + 0 on lists without candidates = 5 seats"]
}

test "standings follow a seat from one list to another" {
  tab = open_sheet(five_seats())
  tab.click("Candidates of list 2")
  tab.type("Additional votes for list 2", "1151")
  expect rows(tab, ".slate-1")[2] == "3 | Caduff | 550 | substitute"
  expect rows(tab, ".slate-2")[2] == "3 | Graf | 450 | elected"
  tab.type("Additional votes for list 2", "1150")
  expect tab.texts(css(".slate h3")) == ["Nord · 2 or 3 seats", "Ost · 2 or 3 seats"]
  expect rows(tab, ".slate-1")[2..]
    == ["3 | Caduff | 550 | awaits a tie-break", "4 | Dubois | 547 | substitute"]
  expect rows(tab, ".slate-2")[2] == "3 | Graf | 450 | awaits a tie-break"
}

test "nobody is said to be elected until a list has candidates" {
  tab = open_tab("/")
  expect not tab.is_visible("Who is elected")
  tab.click("Candidates of list 3")
  tab.click("Add a candidate to list 3")
  tab.type("Additional votes for list 3", "1210")
  expect tab.is_visible("Who is elected") and tab.texts(css(".slate h3")) == ["GLP · 1 seat"]
  expect rows(tab, ".slate") == ["1 | Candidate 1 | 0 | elected"]
}

test "a seat that a list can't fill is vacant, and doesn't pass to its ally" {
  var sheet = five_seats()
  sheet.entries[0] = list_with("Nord", [("Amstutz", 2500), ("Berger", 0)], 500)
  sheet.entries[1].override_votes("2000")
  for row in [0, 2] { sheet.entries[row].alliance = 0 }
  tab = open_sheet(sheet)
  expect legend(tab) == "Nord 3, West 0, Ost 2"
  expect rows(tab, ".slate") == ["1 | Amstutz | 2’500 | elected", "2 | Berger | 0 | elected"]
  expect tab.texts(css(".warning li"))
    == ["1 of Nord’s seats is vacant, since it has too few candidates."]
  expect tab.texts(css(".account"))
    == ["2 elected + 0 awaiting a tie-break + 1 vacant + 2 on lists without candidates = 5 seats"]
  expect tab.count(css(".verdict")) == 1
}

test "a list has \"1 seat\" only if it's sure of just that one" {
  tab = open_sheet(Sheet {
    seats: "1",
    entries: [list_with("Nord", [("Amstutz", 9)], 0), list_with("Ost", [("Egger", 9)], 0)],
  })

  expect tab.texts(css(".slate h3")) == ["Nord · 0 or 1 seats", "Ost · 0 or 1 seats"]
  tab.type("Seats to fill", "2")
  expect tab.texts(css(".slate h3")) == ["Nord · 1 seat", "Ost · 1 seat"]
  tab.type("Seats to fill", "3")
  expect tab.texts(css(".slate h3")) == ["Nord · 1 or 2 seats", "Ost · 1 or 2 seats"]
}

test "the candidates of a list below the quorum are substitutes" {
  var sheet = thirty_seats("5")
  sheet.entries[3] = list_with("West", [("Huber", 250), ("Imhof", 100)], 50)
  tab = open_sheet(sheet)
  expect rows(tab, ".slate-4") == ["1 | Huber | 250 | substitute", "2 | Imhof | 100 | substitute"]
  expect tab.texts(css(".account"))
    == ["0 elected + 0 awaiting a tie-break + 0 vacant + 30 on lists without candidates = 30 seats"]
  tab.type("Quorum in %", "")
  expect rows(tab, ".slate-4") == ["1 | Huber | 250 | elected", "2 | Imhof | 100 | substitute"]
  tab.click("Candidates of list 4")
  tab.type("Votes for candidate 2 of list 4", "")
  expect tab.texts(css(".verdict p")) == ["Enter 0 where there were no votes."]
}
