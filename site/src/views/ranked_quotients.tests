import test_tabs { css, open_tab }
import ../steps { open_count, rows }

with test_tabs

test "quotients are ranked among alliances, and then within each" {
  tab = open_tab("/")
  among = rows(tab, ".ranking")
  expect among[0] == "1 | Alliance A | 6’087 ÷ 1 | 6’087.00 | won"
  expect among[13..] == [
    "14 | SVP | 4’731 ÷ 4 | 1’182.75 | won",
    "15 | FDP | 3’468 ÷ 3 | 1’156.00 | won",
    "16 | Dorfliste | 1’132 ÷ 1 | 1’132.00 | –",
    "17 | Alliance A | 6’087 ÷ 6 | 1’014.50 | –",
    "18 | Alliance B | 3’894 ÷ 4 | 973.50 | –",
  ]
  tab.click("Within Alliance B")
  expect rows(tab, ".ranking")[..4] == [
    "1 | Mitte | 2’684 ÷ 1 | 2’684.00 | won",
    "2 | Mitte | 2’684 ÷ 2 | 1’342.00 | won",
    "3 | GLP | 1’210 ÷ 1 | 1’210.00 | won",
    "4 | Mitte | 2’684 ÷ 3 | 894.66 | –",
  ]
}

test "equal quotients share a rank" {
  tab = open_count(2, [("Nord", 45, none), ("Süd", 21, none)])
  tab.type("Method", "Modified Sainte-Laguë")
  expect rows(tab, ".ranking")[..4] == [
    "1 | Nord | 45 ÷ 1.4 | 32.14 | won",
    "=2 | Nord | 45 ÷ 3 | 15.00 | tied",
    "=2 | Süd | 21 ÷ 1.4 | 15.00 | tied",
    "4 | Nord | 45 ÷ 5 | 9.00 | –",
  ]
}

test "allies' equal quotients are tied only while their alliance ties for a seat" {
  tab = open_count(5, [("Nord", 300, 0), ("Süd", 300, 0), ("Ost", 600, none)])
  tab.click("Within Alliance A")
  expect rows(tab, ".ranking")[2..5] == [
    "=3 | Nord | 300 ÷ 2 | 150.00 | tied",
    "=3 | Süd | 300 ÷ 2 | 150.00 | tied",
    "=5 | Nord | 300 ÷ 3 | 100.00 | –",
  ]
  tab.type("Votes for list 3", "601")
  expect rows(tab, ".ranking")[2] == "=3 | Nord | 300 ÷ 2 | 150.00 | –"
}

test "the first round is shown if the chosen alliance is dissolved" {
  tab = open_tab("/")
  tab.click("Within Alliance B")
  tab.click("Remove list 3")
  expect rows(tab, ".ranking")[0] == "1 | Alliance A | 6’087 ÷ 1 | 6’087.00 | won"
  tab.click("Remove list 6")
  expect rows(tab, ".ranking")[1] == "2 | FDP | 3’468 ÷ 1 | 3’468.00 | won"
}

test "a long ranking starts at its last seats" {
  tab = open_tab("/")
  tab.type("Seats to fill", "20")
  expect rows(tab, ".ranking")[0].starts_with("6 | SVP")
  tab.click("Show 5 higher quotients")
  expect rows(tab, ".ranking")[0].starts_with("1 | Alliance A")
}

test "a long tie is never folded away" {
  tab = open_count(1, List.filled_by(20, i => ("P{i + 1}", 50, none)))
  expect tab.count(css(".rank-tied")) == 20
}

test "pointing at a quotient lights its seats" {
  tab = open_tab("/")
  tab.hover(css(".ranking td", text: "6’087.00"))
  expect tab.texts(css(".seat:not(.faded) text")).join(" ") == "SP SP SP SP Grüne"
  tab.click("Within Alliance B")
  tab.hover(css(".ranking td", text: "1’342.00"))
  expect tab.texts(css(".seat:not(.faded) text")) == ["Mitte", "Mitte"]
  tab.hover(css("h1"))
  expect tab.count(css(".faded")) == 0
}

test "a seat that's won by a ten-thousandth doesn't look like a tie" {
  tab = open_count(200, [("Nord", 99_999, none), ("Süd", 100_999, none)])
  expect rows(tab, ".ranking")[14..16]
    == ["200 | Süd | 100’999 ÷ 101 | 999.99009 | won", "201 | Nord | 99’999 ÷ 100 | 999.99000 | –"]
  expect rows(tab, ".round")[100..102]
    == ["÷ 100 | 999.99000 | ✓ 1’009.99000", "÷ 101 | 990.08910 | ✓ 999.99009"]
}

test "the last seat is exact between alliances with billions of votes" {
  tab = open_count(200, [
    ("Nord", 999_999_999, 0), ("Süd", 970_000_100, 0), ("Ost", 999_999_999, 1),
    ("West", 989_700_101, 1),
  ])
  expect rows(tab, ".ranking")[14..16] == [
    "200 | Alliance B | 1’989’700’100 ÷ 101 | 19’700’000.99009 | won",
    "201 | Alliance A | 1’970’000’099 ÷ 100 | 19’700’000.99000 | –",
  ]
  expect tab.has_text(css(".verdict"), "With 1 more, Alliance A would catch up with Alliance B")
}
