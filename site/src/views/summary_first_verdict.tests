import test_tabs { BrowserTab, css, open_tab }
import ../steps { legend, open_count }

with test_tabs

fn says(tab: BrowserTab, sentence: Str) -> Bool { tab.has_text(css(".verdict"), sentence) }

test "the closest call is named, and making that error gives a tie" {
  tab = open_tab("/")
  expect says(tab, "Close: an error of 24 votes could change the result.")
  expect says(tab, "With 24 more, Dorfliste would catch up with FDP for a seat.")
  tab.type("Votes for list 5", "1156")
  expect says(tab, "Tie: 1 seat awaits a tie-break.")
  expect says(tab, "Dorfliste and FDP tie for 1 seat, since 1’156 ÷ 1 = 3’468 ÷ 3.")
}

test "a result is close up to a thousandth of the votes" {
  tab = open_count(2, [("Nord", 33_200, none), ("Süd", 16_650, none), ("Ost", 150, none)])
  expect says(tab, "Close: an error of 50 votes")
  expect says(tab, "With 50 fewer, Süd would be caught by Nord for a seat.")
  tab.type("Votes for list 2", "16651")
  expect says(tab, "Clear: it takes an error of 51 votes to change the result.")
}

test "in a small commune, a result is close if three misplaced ballots could change it" {
  tab = open_count(2, [("Nord", 60, none), ("Süd", 42, none)])
  expect says(tab, "Close: an error of 12 votes")
  tab.type("Votes for list 2", "43")
  expect says(tab, "Clear: it takes an error of 13 votes")
}

test "the verdict says that a vote on the wrong list counts twice" {
  tab = open_count(2, [("Nord", 190, none), ("Süd", 110, none)])
  expect says(tab, "Clear: it takes an error of 15 votes")
  expect says(tab, "A vote for the wrong list counts twice, so it takes at least 8 such votes.")

  // Ten are enough here, which is fewer than the headline's 15.
  tab.type("Votes for list 1", "200")
  tab.type("Votes for list 2", "100")
  expect says(tab, "Tie: 1 seat awaits a tie-break.")
}

test "a tie is reported for each round that has one" {
  tab = open_count(3, [("Ost", 300, none), ("Nord", 150, 2), ("Süd", 150, 2)])
  expect says(tab, "Tie: 2 seats await a tie-break.")
  expect says(tab, "Ost and Alliance C tie for 1 seat, since 300 ÷ 2 = 300 ÷ 2.")
  expect says(tab, "Within Alliance C, Nord and Süd tie for 1 seat, since 150 ÷ 1 = 150 ÷ 1.")
}

test "a tie that would follow an alliance's tie-break is reported too" {
  tab = open_count(5, [("Nord", 300, 0), ("Süd", 300, 0), ("Ost", 600, none)])
  expect says(tab, "Tie: 1 seat awaits a tie-break.")
  sentences = [
    "Alliance A and Ost tie for 1 seat, since 600 ÷ 3 = 600 ÷ 3.",
    "If Alliance A wins its tie-break, Nord and Süd tie for 1 seat, since 300 ÷ 2 = 300 ÷ 2.",
    "This page doesn’t break ties. Your election law says how, often by drawing lots.",
  ]
  expect tab.texts(css(".verdict p")) == [sentences.join(" ")]
}

test "four allies can tie for two seats, and their alliance for a third" {
  tab = open_count(5, [
    ("Ost", 400, none), ("Nord", 100, 1), ("Süd", 100, 1), ("West", 100, 1), ("Tal", 100, 1),
  ])
  expect says(tab, "Tie: 3 seats await a tie-break.")
  expect says(tab, "Within Alliance B, Nord, Süd, West and Tal tie for 2 seats")
  expect says(tab, "If Alliance B wins its tie-break, Nord, Süd, West and Tal tie for 3 seats")
  expect tab.is_visible("2 awarded + 3 awaiting a tie-break = 5 available")
}

test "a tie names the alliance that it's within" {
  tab = open_count(4, [("Nord", 300, 0), ("Ost", 100, 0), ("Süd", 90, 1), ("West", 90, 1)])
  expect says(tab, "Within Alliance A, Nord and Ost tie for 1 seat, since 300 ÷ 3 = 100 ÷ 1.")
  expect says(tab, "Within Alliance B, Süd and West tie for 1 seat, since 90 ÷ 1 = 90 ÷ 1.")
}

test "a follow-up tie names the alliance whose tie-break it would follow" {
  tab = open_count(5, [("Nord", 500, 0), ("Ost", 100, 0), ("Süd", 300, 1), ("West", 300, 1)])
  expect says(
    tab,
    "If Alliance B wins its tie-break, Süd and West tie for 1 seat, since 300 ÷ 2 = 300 ÷ 2.",
  )
}

test "a tie is explained with the chosen method's divisors" {
  tab = open_count(2, [("Nord", 300, none), ("Ost", 100, none)])
  tab.type("Method", "Sainte-Laguë")
  expect says(tab, "Nord and Ost tie for 1 seat, since 300 ÷ 3 = 100 ÷ 1.")
  tab.type("Method", "Modified Sainte-Laguë")
  tab.type("Votes for list 2", "140")
  expect says(tab, "Nord and Ost tie for 1 seat, since 300 ÷ 3 = 140 ÷ 1.4.")
}

test "a contest within an alliance has the headline's error" {
  tab = open_count(3, [("Nord", 5000, 0), ("Ost", 2490, 0), ("West", 3300, none)])
  expect says(tab, "Close: an error of 10 votes could change the result.")
  expect says(tab, "With 10 more, Ost would catch up with Nord for a seat.")
  expect says(tab, "at least 5 such votes")
}

test "a list that stands unopposed has no contest" {
  expect says(open_count(3, [("Ost", 300, none)]), "Only one list is standing.")
}

const provisional = "Provisional: some votes aren’t entered yet."

fn headline(tab: BrowserTab) -> Text { tab.texts(css(".verdict strong")).join(" ") }

test "a count is provisional until its last list has votes, even if they're 0" {
  tab = open_count(7, [("Nord", 4200, none), ("Ost", 2900, none), ("West", 1, none)])
  tab.type("Votes for list 3", "")
  expect headline(tab) == provisional
  expect tab.texts(css(".verdict p")) == ["Enter 0 where there were no votes."]
  expect tab.is_visible("No votes are entered for West, so this result is provisional.")
  expect legend(tab) == "Nord 4, Ost 3, West 0"
  margins = tab.texts(css(".margins td"))

  tab.type("Votes for list 3", "0")
  expect headline(tab) == "Clear: it takes an error of 380 votes to change the result."
  expect tab.texts(css(".margins td")) == margins
  tab.type("Votes for list 3", "1500")
  expect headline(tab) == "Clear: it takes an error of 250 votes to change the result."
  expect legend(tab) == "Nord 4, Ost 2, West 1"
}

test "a new row with no name makes a close count provisional, until it's removed" {
  tab = open_tab("/")
  tab.click("Add a list")
  expect headline(tab) == provisional
  tab.click("Remove list 8")
  expect headline(tab) == "Close: an error of 24 votes could change the result."
}

test "a provisional verdict has its own color and no tick, and is printed" {
  tab = open_count(7, [("Nord", 4200, none), ("Ost", 2900, none), ("West", 0, none)])
  tick = css(".verdict path[d='{tab.attribute(css(".verdict path"), "d") else ""}']")
  expect tab.count(css(".verdict.is-clear")) == 1 and tab.count(tick) == 1
  tab.type("Votes for list 3", "")
  tab.set_printing(each(false, true))
  expect tab.texts(css(".verdict.is-provisional strong")) == [provisional] and tab.count(tick) == 0
}

test "a tie is reported in full while a list's votes are blank" {
  tab = open_count(2, [("Nord", 400, none), ("Ost", 200, none), ("West", 1, none)])
  tab.type("Votes for list 3", "")
  expect headline(tab) == "Tie: 1 seat awaits a tie-break."
  expect says(tab, "Nord and Ost tie for 1 seat, since 400 ÷ 2 = 200 ÷ 1.")
  expect tab.is_visible("No votes are entered for West, so this result is provisional.")
}
