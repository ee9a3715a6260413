import test_tabs { css }
import ../steps { open_count, open_sheet, rows, thirty_seats }

with test_tabs

const among = ".round:nth-child(1)"
const within = ".round:nth-child(2)"

test "each round has a table of its quotients" {
  tab = open_count(4, [("Ost", 500, none), ("Nord", 250, 0), ("Süd", 125, 0)])
  expect tab.texts(css(".round h3")) == ["Among alliances · 4 seats", "Within Alliance A · 2 seats"]
  expect tab.texts(css(".round th")) == ["Step", "Ost", "Alliance A", "Step", "Nord", "Süd"]
  expect rows(tab, among) == [
    "Votes | 500 | 375",
    "÷ 1 | ✓ 500.00 | ✓ 375.00",
    "÷ 2 | ✓ 250.00 | ✓ 187.50",
    "÷ 3 | 166.66 | 125.00",
    "Seats awarded | 2 | 2",
  ]
  expect rows(tab, within) == [
    "Votes | 250 | 125",
    "÷ 1 | ✓ 250.00 | tie 125.00",
    "÷ 2 | tie 125.00 | 62.50",
    "Seats awarded | 1 | 0",
  ]
  tab.click("All divisors")
  expect rows(tab, among)[4..] == ["÷ 4 | 125.00 | 93.75", "Seats awarded | 2 | 2"]
}

test "every layout marks a tie that would follow an alliance's tie-break" {
  tab = open_count(5, [("Nord", 300, 0), ("Süd", 300, 0), ("Ost", 600, none)])
  expect rows(tab, within)[1..]
    == ["÷ 1 | ✓ 300.00 | ✓ 300.00", "÷ 2 | tie 150.00 | tie 150.00", "Seats awarded | 1 | 1"]
  tab.click("All divisors")
  expect rows(tab, within)[2..4] == ["÷ 2 | tie 150.00 | tie 150.00", "÷ 3 | 100.00 | 100.00"]
  tab.click("Swiss worksheet")
  expect rows(tab, within)[2..]
    == ["Seat 3, if won | tie 150.00 | tie 150.00", "Seats awarded | 1 | 1"]
  tab.type("Votes for list 1", "301")
  tab.type("Votes for list 2", "299")
  expect rows(tab, within)[2..] == ["Seats awarded | 1 | 1"]
}

test "that tie has a row even if the alliance has no seat yet" {
  tab = open_count(1, [("Nord", 300, 0), ("Süd", 300, 0), ("Ost", 600, none)])
  expect rows(tab, within)[1..] == ["÷ 1 | tie 300.00 | tie 300.00", "Seats awarded | 0 | 0"]
}

test "the tables follow the sheet as it shrinks" {
  tab = open_count(4, [("Ost", 375, none), ("Nord", 250, 0), ("Süd", 125, 0)])
  tab.type("Seats to fill", "1")
  expect tab.texts(css(".round h3"))[1] == "Within Alliance A · 0 seats, and it ties for one more"
  tab.click("Remove list 1")
  expect rows(tab, among) == ["Votes | 375", "÷ 1 | ✓ 375.00", "Seats awarded | 1"]
}

test "the Swiss worksheet has a first distribution, and then each remaining seat" {
  tab = open_count(5, [("Ost", 430, none), ("Nord", 280, none), ("Süd", 190, none)])
  tab.click("Swiss worksheet")
  expect tab.is_visible("The distribution number is 151, the next whole number above 900 ÷ 6.")
  expect rows(tab, among) == [
    "Votes | 430 | 280 | 190",
    "First distribution | 2 | 1 | 1",
    "Seat 5 | ✓ 143.33 | 140.00 | 95.00",
    "Seats awarded | 3 | 1 | 1",
  ]
  tab.type("Votes for list 1", "420")
  expect rows(tab, among)[2..]
    == ["Seat 5 | tie 140.00 | tie 140.00 | 95.00", "Seats awarded | 2 | 1 | 1"]
  tab.type("Method", "Sainte-Laguë")
  expect not tab.is_visible("Swiss worksheet")
  expect rows(tab, among)[2] == "÷ 3 | ✓ 140.00 | ✓ 93.33 | 63.33"
}

test "the Swiss worksheet is chosen again once its method is back" {
  tab = open_sheet(thirty_seats(""))
  selected = css("#layouts [aria-selected=true]")
  tab.click("Swiss worksheet")
  tab.type("Method", "Sainte-Laguë")
  expect tab.texts(selected) == ["Deciding quotients"]
  tab.type("Method", "Hagenbach-Bischoff")
  expect tab.texts(selected) == ["Swiss worksheet"]
  expect tab.has_text(css(among), "The distribution number is 323,")
}

test "many lists are spread over tables that fit on paper" {
  tab = open_count(1, List.filled_by(9, i => ("P{i + 1}", i + 1, none)))
  expect tab.texts(css(".round th")).join(" ") == "Step P1 P2 P3 P4 P5 Step P6 P7 P8 P9"
  expect rows(tab, ".steps ~ .steps")[1] == "÷ 1 | 6.00 | 7.00 | 8.00 | ✓ 9.00"
}

test "a list below the quorum has no quotients, and the worksheet leaves out its votes" {
  var sheet = thirty_seats("5")
  sheet.entries.swap(1, 3)
  tab = open_sheet(sheet)
  tab.click("Show 15 higher quotients")
  expect rows(tab, ".ranking").size == 33 and not tab.has_text(css(".ranking"), "West")
  for layout in ["Deciding quotients", "All divisors", "Swiss worksheet"] {
    tab.click(layout)
    expect tab.texts(css(".round th")) == ["Step", "Nord", "Süd", "Ost"]
  }

  expect tab.is_visible("The distribution number is 310, the next whole number above 9’600 ÷ 31.")
  expect rows(tab, among) == [
    "Votes | 5’000 | 1’600 | 3’000",
    "First distribution | 16 | 5 | 9",
    "Seats awarded | 16 | 5 | 9",
  ]
}

test "an alliance below the quorum has no round, and one that reaches it has all its lists" {
  tab = open_count(4, [("Nord", 60, 0), ("Ost", 900, none), ("Süd", 40, 0)])
  tab.click("Within Alliance A")
  tab.type("Quorum in %", "10")
  expect tab.texts(css(".round th")) == ["Step", "Alliance A", "Ost", "Step", "Nord", "Süd"]
  tab.type("Quorum in %", "10.1")
  expect tab.texts(css(".round h3")) == ["Among the lists · 4 seats"]
  expect tab.texts(css(".round th")) == ["Step", "Ost"]
  expect tab.texts(css(".ranking [role=tab]")) == ["Among the lists"]
  expect rows(tab, ".ranking")[0] == "1 | Ost | 900 ÷ 1 | 900.00 | won"
}
