import test_tabs { css }
import ../steps { five_seats, four_seats, legend, open_sheet }

with test_tabs

const firm_seats = "Clear: it takes an error of 300 votes to change the lists’ seats."

test "a second verdict gives the smallest lead, which is close up to 6 votes" {
  tab = open_sheet(five_seats())
  expect tab.texts(css(".verdict strong"))
    == [firm_seats, "Close: Caduff leads Dubois by 3 votes for Nord’s last seat."]
  tab.click("Candidates of list 1")
  tab.type("Votes for candidate 4 of list 1", "544")
  tab.type("Additional votes for list 1", "306")
  expect tab.texts(css(".verdict.is-close strong"))
    == ["Close: Caduff leads Dubois by 6 votes for Nord’s last seat."]
  tab.type("Votes for candidate 4 of list 1", "543")
  tab.type("Additional votes for list 1", "307")
  expect tab.texts(css(".verdict.is-clear strong"))
    == [firm_seats, "Clear: Caduff leads Dubois by 7 votes for Nord’s last seat."]
}

test "candidates who are level for a seat are a tie, though the lists' seats are clear" {
  tab = open_sheet(five_seats())
  tab.click("Candidates of list 1")
  tab.type("Votes for candidate 4 of list 1", "550")
  tab.type("Additional votes for list 1", "300")
  expect tab.texts(css(".verdict strong")) == [firm_seats, "Tie: 2 candidates await a tie-break."]
  expect tab.texts(css(".verdict.is-tied p")) == [
    "On Nord, Caduff and Dubois wait because of their equal votes. This page doesn’t break ties. Your election law says how, often by drawing lots.",
  ]
}

test "the verdicts follow a seat from one list to another" {
  tab = open_sheet(five_seats())
  tab.click("Candidates of list 2")
  tab.type("Additional votes for list 2", "1151")
  expect tab.texts(css(".verdict strong")) == [
    "Close: an error of 1 vote could change the lists’ seats.",
    "Clear: Berger leads Caduff by 150 votes for Nord’s last seat.",
  ]
  tab.type("Additional votes for list 2", "1150")
  expect tab.texts(css(".verdict p"))[1] == "Caduff waits on Nord’s tie. Graf waits on Ost’s tie."
}

test "a seat can hang on both a list's tie and equal votes, and is counted once" {
  tab = open_sheet(four_seats())
  expect legend(tab) == "Nord 2 or 3, Ost 1 or 2"
  expect tab.texts(css(".verdict strong"))
    == ["Tie: 1 seat awaits a tie-break.", "Tie: 3 candidates await a tie-break."]
  expect tab.texts(css(".verdict p"))[1]
    == "Caduff waits on Nord’s tie. Frei and Graf wait on both Ost’s tie and their equal votes."
  expect tab.texts(css(".account"))
    == ["3 elected + 1 awaiting a tie-break + 0 vacant + 0 on lists without candidates = 4 seats"]
}
