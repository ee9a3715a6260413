import test_tabs { BrowserTab, css, open_tab }
import ../steps { five_seats, legend, open_count, open_sheet, thirty_seats }

with test_tabs

fn party_votes(tab: BrowserTab) -> List<Text> {
  List.filled_by(tab.count(css(".entry .votes")), row => tab.value("Votes for list {row + 1}"))
}

test "a list's sum takes the place of its typed votes, until its last candidate is removed" {
  tab = open_count(3, [("Nord", 200, none), ("Süd", 90, none)])
  tab.click("Candidates of list 2")
  tab.click("Add a candidate to list 2")
  expect tab.is_focused("Name of candidate 1 of list 2")
  expect party_votes(tab) == ["200", "0"]
    and tab.attribute("Votes for list 2", "readonly") is not none
  tab.type("Votes for candidate 1 of list 2", "1'000")
  tab.type("Additional votes for list 2", "25")
  expect party_votes(tab) == ["200", "1’025"] and legend(tab) == "Nord 0, Süd 3"
  tab.click("Remove candidate 1 of list 2")
  expect party_votes(tab) == ["200", "90"] and legend(tab) == "Nord 2, Süd 1"
  expect tab.attribute("Votes for list 2", "readonly") is none
  expect not tab.is_visible("Additional votes for list 2")
}

test "a candidate's blank makes the count provisional, and an unreadable figure withholds it" {
  tab = open_sheet(five_seats())
  expect party_votes(tab) == ["3’000", "2’000", "700"] and legend(tab) == "Nord 3, Ost 2, West 0"
  tab.click("Candidates of list 2")
  graf = "Votes for candidate 3 of list 2"
  tab.type(graf, "")
  expect party_votes(tab) == ["3’000", "1’550", "700"]
  expect tab.is_visible("No votes are entered for Graf (Ost), so this result is provisional.")
  expect tab.texts(css(".verdict strong")) == ["Provisional: some votes aren’t entered yet."]

  tab.type(graf, "4.50")
  expect legend(tab) == "" and party_votes(tab) == ["3’000", "?", "700"]
  expect tab.has_text(css(".empty"), "The votes for Graf (Ost) must be a whole number")
  tab.reload()
  expect tab.is_visible(graf) and tab.attribute(graf, "aria-invalid") == "true"
  tab.type(graf, "450")
  expect legend(tab) == "Nord 3, Ost 2, West 0" and tab.is_focused(graf)
}

test "unreadable additional votes and a sum past the limit are each pointed to" {
  tab = open_sheet(five_seats())
  tab.click("Candidates of list 1")
  tab.type("Additional votes for list 1", "3,03")
  expect tab.has_text(css(".empty"), "The additional votes for Nord must be a whole number")
  expect tab.attribute("Additional votes for list 1", "aria-invalid") == "true"
  tab.type("Additional votes for list 1", "999999999")
  expect tab.is_visible(
    "The candidates’ votes and additional votes for Nord add up to more than 999’999’999."
  )
  expect tab.attribute("Votes for list 1", "aria-invalid") == "true"
}

test "Enter goes from a name to its votes, and down to the additional votes" {
  tab = open_sheet(five_seats())
  tab.click("Candidates of list 2")
  tab.focus("Name of candidate 2 of list 2")
  for next in ["Votes for candidate 2 of", "Votes for candidate 3 of", "Additional votes for"] {
    tab.press("enter")
    expect tab.is_focused("{next} list 2")
  }
}

test "a double click on a candidate's cross removes just that one" {
  tab = open_sheet(five_seats())
  tab.click("Candidates of list 1")
  tab.double_click("Remove candidate 2 of list 1")
  expect party_votes(tab)[0] == "2’300" and tab.value("Name of candidate 2 of list 1") == "Caduff"
}

test "the additional votes are kept without candidates, and count again with the next one" {
  tab = open_sheet(thirty_seats(""))
  for button in ["Candidates of list 2", "Add a candidate to list 2"] { tab.click(button) }
  tab.type("Name of candidate 1 of list 2", "Egger")
  tab.type("Votes for candidate 1 of list 2", "2100")
  tab.type("Additional votes for list 2", "900")
  tab.click("Remove candidate 1 of list 2")
  tab.reload()
  expect tab.value("Votes for list 2") == "3000"
  for button in ["Candidates of list 2", "Add a candidate to list 2"] { tab.click(button) }
  expect tab.value("Additional votes for list 2") == "900" and party_votes(tab)[1] == "900"
  expect tab.count(css(".verdict.is-provisional")) == 1
  expect legend(tab) == "Nord 20, Ost 3, Süd 6, West 1"
}
