import test_tabs { css, open_tab }
import ../steps { five_seats, legend, open_count, open_sheet, rows, show_on, thirty_seats }

with test_tabs

test "each list's margins are shown, and the close ones are marked" {
  tab = open_tab("/")
  expect rows(tab, ".margins") == [
    "SP | 4’212 | 21.8% | 4 | −427 | +850",
    "Grüne | 1’875 | 9.7% | 1 | −822 | +232",
    "GLP | 1’210 | 6.3% | 1 | −316 | +731",
    "Mitte | 2’684 | 13.9% | 2 | −498 | +731",
    "Dorfliste | 1’132 | 5.9% | 0 | has none | +25",
    "FDP | 3’468 | 18.0% | 3 | −72 | +1’264",
    "SVP | 4’731 | 24.5% | 4 | −203 | +1’050",
  ]
  expect tab.texts(css(".margin.is-close")) == ["+25", "−72"]
  expect tab.attribute(css(".margins tr:first-child td:last-child .bar"), "style") == "width: 67%;"
  tab.click("To gain a seat")
  expect rows(tab, ".margins")[0].starts_with("Dorfliste")
}

test "a margin is marked as close up to the same limit as the verdict" {
  tab = open_count(2, [("Nord", 60, none), ("Süd", 42, none)])
  expect tab.texts(css(".margin.is-close")) == ["−12"]
  tab.type("Votes for list 2", "43")
  expect tab.count(css(".margin.is-close")) == 0
}

test "typing in a margin wins the seat, and one vote fewer doesn't" {
  tab = open_tab("/")
  tab.type("Votes for list 1", "{4212 + 850}")
  expect legend(tab) == "SP 5, Grüne 1, GLP 1, Mitte 2, Dorfliste 0, FDP 2, SVP 4"
  tab.type("Votes for list 1", "{4212 + 849}")
  expect legend(tab) == "SP 4 or 5, Grüne 1, GLP 1, Mitte 2, Dorfliste 0, FDP 2 or 3, SVP 4"
}

test "a margin that doesn't exist is explained" {
  tab = open_count(1, [("Nord", 999_999_999, none), ("Süd", 0, none)])
  expect rows(tab, ".margins") == [
    "Nord | 999’999’999 | 100.0% | 1 | −999’999’999 | has all",
    "Süd | 0 | 0.0% | 0 | has none | out of reach",
  ]
}

test "a gain is won in the additional votes or by any candidate, and one vote less doesn't win it" {
  tab = open_sheet(five_seats())
  expect tab.is_visible("Try +1’001 for Ost") and not tab.has_text(css(".margins"), "Graf")
  (field, votes): (Text, Int) = each(
    ("Additional votes for list 2", 150),
    ("Votes for candidate 1 of list 2", 800),
    ("Votes for candidate 3 of list 2", 450),
  )
  tab.click("Candidates of list 2")
  tab.type(field, "{votes + 1001}")
  expect legend(tab) == "Nord 2, Ost 3, West 0"
  tab.type(field, "{votes + 1000}")
  expect legend(tab) == "Nord 2 or 3, Ost 2 or 3, West 0"
}

test "a list below the quorum keeps its votes and share, is marked, and has a margin that wins" {
  tab = open_sheet(thirty_seats("5"))
  show_on(tab, :desktop)
  expect rows(tab, ".margins")[2..] == [
    "Süd | 1’600 | 16.0% | 5 | −100 | +276",
    "West below the quorum | 400 | 4.0% | 0 | has none | +106",
  ]
  expect tab.texts(css(".totals")) == ["30 seats · 10’000 votes · Hagenbach-Bischoff"]
  tab.type("Votes for list 4", "505")
  expect legend(tab) == "Nord 16, Ost 9, Süd 5, West 0" and tab.count(css(".below-quorum")) == 1
  tab.type("Votes for list 4", "506")
  expect legend(tab) == "Nord 15, Ost 9, Süd 5, West 1" and tab.count(css(".below-quorum")) == 0
}

test "on a phone, which has no column of shares, the mark gives the share" {
  tab = open_sheet(thirty_seats("5"))
  show_on(tab, :phone)
  expect tab.texts(css(".below-quorum")) == ["4.0% below the quorum"]
  expect not tab.overflows_horizontally(css("html, .margins .figures"))
}
