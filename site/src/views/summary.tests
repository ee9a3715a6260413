import json
import test_tabs { BrowserTab, css, open_tab }
import ../rules/sheet { CandidateEntry, Entry, Sheet }
import ../steps {
  five_seats, four_seats, legend, list_with, open_count, open_sheet, paste_into, rows,
  seats_without_quorum, thirty_seats,
}

with test_tabs

fn says(tab: BrowserTab, sentence: Str) -> Bool { tab.has_text(css(".verdict"), sentence) }

test "the closest call is named, and making that error gives a tie" {
  tab = open_tab("/")
  expect says(tab, "Close: an error of 24 votes could change the result.")
  expect says(tab, "With 24 more, Dorfliste would catch up with FDP for a seat.")
  tab.type("Votes for list 5", "1156")
  expect says(tab, "Tie: 1 seat awaits a tie-break.")
  expect says(tab, "Dorfliste and FDP tie for 1 seat, since 1’156 ÷ 1 = 3’468 ÷ 3.")
}

test "a result is close up to a thousandth of the votes" {
  tab = open_count(2, [("Nord", 33_200, none), ("Süd", 16_650, none), ("Ost", 150, none)])
  expect says(tab, "Close: an error of 50 votes")
  expect says(tab, "With 50 fewer, Süd would be caught by Nord for a seat.")
  tab.type("Votes for list 2", "16651")
  expect says(tab, "Clear: it takes an error of 51 votes to change the result.")
}

test "in a small commune, a result is close if three misplaced ballots could change it" {
  tab = open_count(2, [("Nord", 60, none), ("Süd", 42, none)])
  expect says(tab, "Close: an error of 12 votes")
  tab.type("Votes for list 2", "43")
  expect says(tab, "Clear: it takes an error of 13 votes")
}

test "the verdict says that a vote on the wrong list counts twice" {
  tab = open_count(2, [("Nord", 190, none), ("Süd", 110, none)])
  expect says(tab, "Clear: it takes an error of 15 votes")
  expect says(tab, "A vote for the wrong list counts twice, so it takes at least 8 such votes.")

  // Ten are enough here, which is fewer than the headline's 15.
  tab.type("Votes for list 1", "200")
  tab.type("Votes for list 2", "100")
  expect says(tab, "Tie: 1 seat awaits a tie-break.")
}

test "a tie is reported for each round that has one" {
  tab = open_count(3, [("Ost", 300, none), ("Nord", 150, 2), ("Süd", 150, 2)])
  expect says(tab, "Tie: 2 seats await a tie-break.")
  expect says(tab, "Ost and Alliance C tie for 1 seat, since 300 ÷ 2 = 300 ÷ 2.")
  expect says(tab, "Within Alliance C, Nord and Süd tie for 1 seat, since 150 ÷ 1 = 150 ÷ 1.")
}

test "a tie that would follow an alliance's tie-break is reported too" {
  tab = open_count(5, [("Nord", 300, 0), ("Süd", 300, 0), ("Ost", 600, none)])
  expect says(tab, "Tie: 1 seat awaits a tie-break.")
  sentences = [
    "Alliance A and Ost tie for 1 seat, since 600 ÷ 3 = 600 ÷ 3.",
    "If Alliance A wins its tie-break, Nord and Süd tie for 1 seat, since 300 ÷ 2 = 300 ÷ 2.",
    "This page doesn’t break ties. Your election law says how, often by drawing lots.",
  ]
  expect tab.texts(css(".verdict p")) == [sentences.join(" ")]
}

test "four allies can tie for two seats, and their alliance for a third" {
  tab = open_count(5, [
    ("Ost", 400, none), ("Nord", 100, 1), ("Süd", 100, 1), ("West", 100, 1), ("Tal", 100, 1),
  ])
  expect says(tab, "Tie: 3 seats await a tie-break.")
  expect says(tab, "Within Alliance B, Nord, Süd, West and Tal tie for 2 seats")
  expect says(tab, "If Alliance B wins its tie-break, Nord, Süd, West and Tal tie for 3 seats")
  expect tab.is_visible("2 awarded + 3 awaiting a tie-break = 5 available")
}

test "a tie names the alliance that it's within" {
  tab = open_count(4, [("Nord", 300, 0), ("Ost", 100, 0), ("Süd", 90, 1), ("West", 90, 1)])
  expect says(tab, "Within Alliance A, Nord and Ost tie for 1 seat, since 300 ÷ 3 = 100 ÷ 1.")
  expect says(tab, "Within Alliance B, Süd and West tie for 1 seat, since 90 ÷ 1 = 90 ÷ 1.")
}

test "a follow-up tie names the alliance whose tie-break it would follow" {
  tab = open_count(5, [("Nord", 500, 0), ("Ost", 100, 0), ("Süd", 300, 1), ("West", 300, 1)])
  expect says(
    tab,
    "If Alliance B wins its tie-break, Süd and West tie for 1 seat, since 300 ÷ 2 = 300 ÷ 2.",
  )
}

test "a tie is explained with the chosen method's divisors" {
  tab = open_count(2, [("Nord", 300, none), ("Ost", 100, none)])
  tab.type("Method", "Sainte-Laguë")
  expect says(tab, "Nord and Ost tie for 1 seat, since 300 ÷ 3 = 100 ÷ 1.")
  tab.type("Method", "Modified Sainte-Laguë")
  tab.type("Votes for list 2", "140")
  expect says(tab, "Nord and Ost tie for 1 seat, since 300 ÷ 3 = 140 ÷ 1.4.")
}

test "a contest within an alliance has the headline's error" {
  tab = open_count(3, [("Nord", 5000, 0), ("Ost", 2490, 0), ("West", 3300, none)])
  expect says(tab, "Close: an error of 10 votes could change the result.")
  expect says(tab, "With 10 more, Ost would catch up with Nord for a seat.")
  expect says(tab, "at least 5 such votes")
}

test "a list that stands unopposed has no contest" {
  expect says(open_count(3, [("Ost", 300, none)]), "Only one list is standing.")
}

const provisional = "Provisional: some votes aren’t entered yet."

fn headline(tab: BrowserTab) -> Text { tab.texts(css(".verdict strong")).join(" ") }

test "a count is provisional until its last list has votes, even if they're 0" {
  tab = open_count(7, [("Nord", 4200, none), ("Ost", 2900, none), ("West", 1, none)])
  tab.type("Votes for list 3", "")
  expect headline(tab) == provisional
  expect tab.texts(css(".verdict p")) == ["Enter 0 where there were no votes."]
  expect tab.is_visible("No votes are entered for West, so this result is provisional.")
  expect legend(tab) == "Nord 4, Ost 3, West 0"
  margins = tab.texts(css(".margins td"))

  tab.type("Votes for list 3", "0")
  expect headline(tab) == "Clear: it takes an error of 380 votes to change the result."
  expect tab.texts(css(".margins td")) == margins
  tab.type("Votes for list 3", "1500")
  expect headline(tab) == "Clear: it takes an error of 250 votes to change the result."
  expect legend(tab) == "Nord 4, Ost 2, West 1"
}

test "a new row with no name makes a close count provisional, until it's removed" {
  tab = open_tab("/")
  tab.click("Add a list")
  expect headline(tab) == provisional
  tab.click("Remove list 8")
  expect headline(tab) == "Close: an error of 24 votes could change the result."
}

test "a provisional verdict has its own color and no tick, and is printed" {
  tab = open_count(7, [("Nord", 4200, none), ("Ost", 2900, none), ("West", 0, none)])
  tick = css(".verdict path[d='{tab.attribute(css(".verdict path"), "d") else ""}']")
  expect tab.count(css(".verdict.is-clear")) == 1 and tab.count(tick) == 1
  tab.type("Votes for list 3", "")
  tab.set_printing(each(false, true))
  expect tab.texts(css(".verdict.is-provisional strong")) == [provisional] and tab.count(tick) == 0
}

test "a tie is reported in full while a list's votes are blank" {
  tab = open_count(2, [("Nord", 400, none), ("Ost", 200, none), ("West", 1, none)])
  tab.type("Votes for list 3", "")
  expect headline(tab) == "Tie: 1 seat awaits a tie-break."
  expect says(tab, "Nord and Ost tie for 1 seat, since 400 ÷ 2 = 200 ÷ 1.")
  expect tab.is_visible("No votes are entered for West, so this result is provisional.")
}

test "a list that has an alliance's name is pointed out, and counted as usual" {
  tab = open_count(3, [("alliance a", 600, none), ("Nord", 400, 0), ("Ost", 200, 0)])
  warning = "List 1 has the same name as Alliance A."
  expect tab.is_visible(warning)
  expect legend(tab) == "alliance a 1 or 2, Nord 1 or 2, Ost 0 or 1"
  for number in [2, 3] { tab.type("Alliance of list {number}", "B") }
  expect not tab.is_visible(warning)
}

const firm_seats = "Clear: it takes an error of 300 votes to change the lists’ seats."

test "a second verdict gives the smallest lead, which is close up to 6 votes" {
  tab = open_sheet(five_seats())
  expect tab.texts(css(".verdict strong"))
    == [firm_seats, "Close: Caduff leads Dubois by 3 votes for Nord’s last seat."]
  tab.click("Candidates of list 1")
  tab.type("Votes for candidate 4 of list 1", "544")
  tab.type("Additional votes for list 1", "306")
  expect tab.texts(css(".verdict.is-close strong"))
    == ["Close: Caduff leads Dubois by 6 votes for Nord’s last seat."]
  tab.type("Votes for candidate 4 of list 1", "543")
  tab.type("Additional votes for list 1", "307")
  expect tab.texts(css(".verdict.is-clear strong"))
    == [firm_seats, "Clear: Caduff leads Dubois by 7 votes for Nord’s last seat."]
}

test "candidates who are level for a seat are a tie, though the lists' seats are clear" {
  tab = open_sheet(five_seats())
  tab.click("Candidates of list 1")
  tab.type("Votes for candidate 4 of list 1", "550")
  tab.type("Additional votes for list 1", "300")
  expect tab.texts(css(".verdict strong")) == [firm_seats, "Tie: 2 candidates await a tie-break."]
  expect tab.texts(css(".verdict.is-tied p")) == [
    "On Nord, Caduff and Dubois wait because of their equal votes. This page doesn’t break ties. Your election law says how, often by drawing lots.",
  ]
}

test "the verdicts follow a seat from one list to another" {
  tab = open_sheet(five_seats())
  tab.click("Candidates of list 2")
  tab.type("Additional votes for list 2", "1151")
  expect tab.texts(css(".verdict strong")) == [
    "Close: an error of 1 vote could change the lists’ seats.",
    "Clear: Berger leads Caduff by 150 votes for Nord’s last seat.",
  ]
  tab.type("Additional votes for list 2", "1150")
  expect tab.texts(css(".verdict p"))[1] == "Caduff waits on Nord’s tie. Graf waits on Ost’s tie."
}

test "a seat can hang on both a list's tie and equal votes, and is counted once" {
  tab = open_sheet(four_seats())
  expect legend(tab) == "Nord 2 or 3, Ost 1 or 2"
  expect tab.texts(css(".verdict strong"))
    == ["Tie: 1 seat awaits a tie-break.", "Tie: 3 candidates await a tie-break."]
  expect tab.texts(css(".verdict p"))[1]
    == "Caduff waits on Nord’s tie. Frei and Graf wait on both Ost’s tie and their equal votes."
  expect tab.texts(css(".account"))
    == ["3 elected + 1 awaiting a tie-break + 0 vacant + 0 on lists without candidates = 4 seats"]
}

test "two lists of one name each get their warnings" {
  var sheet = five_seats()
  for row in 0..2 {
    sheet.entries[row] = steps.list_with("Nord", [("", 0)], 2000)
    sheet.entries[row].candidates[0].votes = ""
  }

  sheet.seats = "4"
  blank = "No votes are entered for Candidate 1 (Nord), so this result is provisional."
  vacant = "1 of Nord’s seats is vacant, since it has too few candidates."
  expect open_sheet(sheet).texts(css(".warning li"))
    == ["List 2 repeats the name Nord.", blank, blank, vacant, vacant]
}

fn quorum_line(tab: BrowserTab) -> Text { tab.texts(css(".verdict + .quorum")).join("") }

test "a line gives the quorum in votes, and says who missed it" {
  tab = open_sheet(thirty_seats("5"))
  expect quorum_line(tab) == "The quorum of 5% is 500 votes. West missed it."
  tab.type("Votes for list 3", "1500")
  tab.type("Votes for list 4", "500")
  expect legend(tab) == "Nord 16, Ost 9, Süd 4, West 1"
  expect quorum_line(tab) == "The quorum of 5% is 500 votes. Every list reached it."
  for typed in ["", "0"] {
    tab.type("Quorum in %", typed)
    expect not tab.has_text(css(".results"), "quorum")
  }
}

test "the quorum in votes is rounded up" {
  tab = open_sheet(thirty_seats("5"))
  tab.type("Votes for list 3", "1601")
  for typed in ["7,5", "7.5"] {
    tab.type("Quorum in %", typed)
    expect quorum_line(tab) == "The quorum of 7.5% is 751 votes. West missed it."
  }

  tab.type("Votes for list 3", "1600")
  tab.type("Quorum in %", "20")
  expect legend(tab) == "Nord 19, Ost 11, Süd 0, West 0"
  expect quorum_line(tab) == "The quorum of 20% is 2’000 votes. Süd and West missed it."
}

test "those who missed the quorum are named in the order of entry, and not by alliance" {
  tab = open_count(5, [
    ("Tal", 10, 0), ("Nord", 900, 1), ("Berg", 30, none), ("Au", 0, 1), ("See", 60, 0),
  ])
  tab.type("Quorum in %", "7.1")
  expect quorum_line(tab) == "The quorum of 7.1% is 71 votes. Tal, Berg and See missed it."
}

test "the candidates of a list below the quorum are substitutes" {
  var sheet = thirty_seats("5")
  sheet.entries[3] = list_with("West", [("Huber", 250), ("Imhof", 100)], 50)
  tab = open_sheet(sheet)
  expect rows(tab, ".slate-4") == ["1 | Huber | 250 | substitute", "2 | Imhof | 100 | substitute"]
  expect tab.texts(css(".account"))
    == ["0 elected + 0 awaiting a tie-break + 0 vacant + 30 on lists without candidates = 30 seats"]
  tab.type("Quorum in %", "")
  expect rows(tab, ".slate-4") == ["1 | Huber | 250 | elected", "2 | Imhof | 100 | substitute"]
  tab.click("Candidates of list 4")
  tab.type("Votes for candidate 2 of list 4", "")
  expect tab.texts(css(".verdict p")) == ["Enter 0 where there were no votes."]
}

const differs = "Ost adds up to 2’190 party votes, but 3’000 were typed."
const clear_typed = "Clear the typed figure"

// Ost keeps its typed 3’000, and gets two candidates but no additional votes yet.
fn open_with_candidates_for_ost() -> BrowserTab {
  tab = open_sheet(thirty_seats(""))
  paste_into(tab, 2, "Egger;1200\nFrei;900")
  tab
}

test "a list's sum that differs from its typed votes is pointed out, on paper too" {
  set_time_limit(120s)
  tab = open_with_candidates_for_ost()
  expect tab.count(css(".verdict.is-provisional")) == 1 and not tab.screen().contains("typed")
  tab.type("Additional votes for list 2", "90")
  expect legend(tab) == "Nord 17, Ost 7, Süd 5, West 1"
  expect tab.is_visible(differs) and tab.is_visible(clear_typed)
  tab.set_printing(true)
  expect tab.is_visible(differs) and not tab.is_visible(clear_typed)
  tab.set_printing(false)
  tab.type("Additional votes for list 2", "900")
  expect legend(tab) == seats_without_quorum and not tab.screen().contains("typed")
}

test "clearing the typed figure is one step, and changes nothing that's counted" {
  tab = open_with_candidates_for_ost()
  tab.type("Additional votes for list 2", "90")
  verdicts = tab.texts(css(".verdict"))
  tab.click(clear_typed)
  expect not tab.is_visible(differs) and not tab.is_visible(clear_typed)
  expect legend(tab) == "Nord 17, Ost 7, Süd 5, West 1"
  expect tab.texts(css(".verdict")) == verdicts and tab.count(css(".verdict.is-provisional")) == 0
  if each(true, false) {
    tab.click("Undo")
    expect tab.is_visible(differs) and tab.value("Additional votes for list 2") == "90"
  } else {
    for number in [2, 1] { tab.click("Remove candidate {number} of list 2") }
    expect tab.value("Votes for list 2") == ""
  }
}

// Each typed figure, with the number that a warning would give for it.
const typed_figures: List<(Text, Text?)> = [
  ("", none),
  (" ", none),
  ("4.50", none),
  ("1000000000", none),
  ("0", "0 were"),
  ("1", "1 was"),
  ("2190", "2’190 were"),
  (" 2 190", "2’190 were"),
  ("2'191", "2’191 were"),
]

// Ost's candidates' votes and additional votes, with their sum if it's whole and gives a result.
const parts_of_sums: List<(List<Text>, Text, (Text, Text)?)> = [
  (["1200", "900"], "90", ("2’190 party votes", "2’190 were")),
  (["1"], "0", ("1 party vote", "1 was")),
  (["0"], "0", ("0 party votes", "0 were")),
  (["1200", ""], "90", none),
  (["1200", "900"], " ", none),
  (["1200", "9.00"], "90", none),
  (["999999999"], "1", none),
  ([], "90", none),
]

test "the page warns of just those lists whose sum and typed figure are both there and differ" {
  set_time_limit(120s)
  (votes, additional_votes, sum) = each(parts_of_sums)
  var sheet = thirty_seats("")
  tab = open_sheet(sheet)
  sheet.entries[1].candidates = votes.map(it => CandidateEntry { votes: it })
  sheet.entries[1].additional_votes = additional_votes

  // Neither another list's blank nor missing the quorum hides it, but a withheld result does.
  for (seats, quorum, west) in [("30", "", "400"), ("30", "20", ""), ("", "", "400")] {
    for (typed, number) in typed_figures {
      sheet = Sheet { ..sheet, seats, quorum }
      sheet.entries[1].votes = typed
      sheet.entries[3].votes = west
      tab.store(:unsent, "sheet", json.encode(sheet))
      var expected = List<Text>()
      if seats != "" and sum is some((added, same)) and number is some(other) and other != same {
        expected.push("Ost adds up to {added}, but {other} typed. {clear_typed}")
      }

      expect tab.texts(css(".alert li", showing: "typed")) == expected
    }
  }
}

test "each list's button clears just its own typed figure, even on a double click" {
  set_time_limit(120s)
  var sheet = five_seats()
  for row in 0..2 { sheet.entries[row].votes = "2500" }
  tab = open_sheet(sheet)
  warnings: List<Text> = [
    "Nord adds up to 3’000 party votes, but 2’500 were typed.",
    "Ost adds up to 2’000 party votes, but 2’500 were typed.",
  ]
  expect tab.texts(css(".mismatch span")) == warnings
  row = each(0, 1)
  tab.double_click(css(".mismatch:nth-child({row + 1}) button"))
  expect tab.texts(css(".mismatch span")) == [warnings[1 - row]]
  sheet.entries[row].votes = ""
  expect tab.stored(:unsent, "sheet") == json.encode(sheet)
}

test "the warnings come in a fixed order" {
  var nord = list_with("Nord", [("Amstutz", 2700)], 300)
  var ost = list_with("Ost", [("Egger", 1500), ("amstutz", 500), ("Graf", 0)], 0)
  nord.votes = "2500"
  nord.alliance = 0
  ost.candidates[2].votes = ""
  ost.additional_votes = ""
  tab = open_sheet(Sheet {
    seats: "5",
    entries: [nord, ost, Entry { name: "Süd", color: 0 }, Entry { name: "süd", color: 0 }],
  })

  expect legend(tab) == "Nord 3, Ost 2, Süd 0, süd 0"
  expect tab.texts(css(".verdict strong")) == ["Provisional: some votes aren’t entered yet."]
  expect tab.texts(css(".warning li")) == [
    "Nord adds up to 3’000 party votes, but 2’500 were typed. {clear_typed}",
    "No votes are entered for Süd and süd, so this result is provisional.",
    "Alliance A has only Nord, which is counted as standing alone.",
    "List 4 repeats the name süd.",
    "No votes are entered for Graf (Ost), so this result is provisional.",
    "No additional votes are entered for Ost, so this result is provisional.",
    "The name Amstutz is repeated, in Nord’s row 1 and Ost’s row 2.",
    "2 of Nord’s seats are vacant, since it has too few candidates.",
  ]
}
