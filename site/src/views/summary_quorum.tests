import test_tabs { BrowserTab, css }
import ../steps { legend, open_count, open_sheet, thirty_seats }

with test_tabs

fn quorum_line(tab: BrowserTab) -> Text { tab.texts(css(".verdict + .quorum")).join("") }

test "a line gives the quorum in votes, and says who missed it" {
  tab = open_sheet(thirty_seats("5"))
  expect quorum_line(tab) == "The quorum of 5% is 500 votes. West missed it."
  tab.type("Votes for list 3", "1500")
  tab.type("Votes for list 4", "500")
  expect legend(tab) == "Nord 16, Ost 9, Süd 4, West 1"
  expect quorum_line(tab) == "The quorum of 5% is 500 votes. Every list reached it."
  for typed in ["", "0"] {
    tab.type("Quorum in %", typed)
    expect not tab.has_text(css(".results"), "quorum")
  }
}

test "the quorum in votes is rounded up" {
  tab = open_sheet(thirty_seats("5"))
  tab.type("Votes for list 3", "1601")
  for typed in ["7,5", "7.5"] {
    tab.type("Quorum in %", typed)
    expect quorum_line(tab) == "The quorum of 7.5% is 751 votes. West missed it."
  }

  tab.type("Votes for list 3", "1600")
  tab.type("Quorum in %", "20")
  expect legend(tab) == "Nord 19, Ost 11, Süd 0, West 0"
  expect quorum_line(tab) == "The quorum of 20% is 2’000 votes. Süd and West missed it."
}

test "those who missed the quorum are named in the order of entry, and not by alliance" {
  tab = open_count(5, [
    ("Tal", 10, 0), ("Nord", 900, 1), ("Berg", 30, none), ("Au", 0, 1), ("See", 60, 0),
  ])
  tab.type("Quorum in %", "7.1")
  expect quorum_line(tab) == "The quorum of 7.1% is 71 votes. Tal, Berg and See missed it."
}
