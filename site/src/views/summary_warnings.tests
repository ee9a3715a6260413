import json
import test_tabs { BrowserTab, css }
import ../rules/sheet { CandidateEntry, Entry, Sheet }
import ../steps {
  five_seats, legend, list_with, open_count, open_sheet, paste_into, seats_without_quorum,
  thirty_seats,
}

with test_tabs

const differs = "Ost adds up to 2’190 party votes, but 3’000 were typed."
const clear_typed = "Clear the typed figure"

test "the warnings come in a fixed order" {
  var nord = list_with("Nord", [("Amstutz", 2700)], 300)
  var ost = list_with("Ost", [("Egger", 1500), ("amstutz", 500), ("Graf", 0)], 0)
  nord.votes = "2500"
  nord.alliance = 0
  ost.candidates[2].votes = ""
  ost.additional_votes = ""
  tab = open_sheet(Sheet {
    seats: "5",
    entries: [nord, ost, Entry { name: "Süd", color: 0 }, Entry { name: "süd", color: 0 }],
  })

  expect legend(tab) == "Nord 3, Ost 2, Süd 0, süd 0"
  expect tab.texts(css(".verdict strong")) == ["Provisional: some votes aren’t entered yet."]
  expect tab.texts(css(".warning li")) == [
    "Nord adds up to 3’000 party votes, but 2’500 were typed. {clear_typed}",
    "No votes are entered for Süd and süd, so this result is provisional.",
    "Alliance A has only Nord, which is counted as standing alone.",
    "List 4 repeats the name süd.",
    "No votes are entered for Graf (Ost), so this result is provisional.",
    "No additional votes are entered for Ost, so this result is provisional.",
    "The name Amstutz is repeated, in Nord’s row 1 and Ost’s row 2.",
    "2 of Nord’s seats are vacant, since it has too few candidates.",
  ]
}

test "a list that has an alliance's name is pointed out, and counted as usual" {
  tab = open_count(3, [("alliance a", 600, none), ("Nord", 400, 0), ("Ost", 200, 0)])
  warning = "List 1 has the same name as Alliance A."
  expect tab.is_visible(warning)
  expect legend(tab) == "alliance a 1 or 2, Nord 1 or 2, Ost 0 or 1"
  for number in [2, 3] { tab.type("Alliance of list {number}", "B") }
  expect not tab.is_visible(warning)
}

test "two lists of one name each get their warnings" {
  var sheet = five_seats()
  for row in 0..2 {
    sheet.entries[row] = list_with("Nord", [("", 0)], 2000)
    sheet.entries[row].candidates[0].votes = ""
  }

  sheet.seats = "4"
  blank = "No votes are entered for Candidate 1 (Nord), so this result is provisional."
  vacant = "1 of Nord’s seats is vacant, since it has too few candidates."
  expect open_sheet(sheet).texts(css(".warning li"))
    == ["List 2 repeats the name Nord.", blank, blank, vacant, vacant]
}

// Ost keeps its typed 3’000, and gets two candidates but no additional votes yet.
fn open_with_candidates_for_ost() -> BrowserTab {
  tab = open_sheet(thirty_seats(""))
  paste_into(tab, 2, "Egger;1200\nFrei;900")
  tab
}

test "a list's sum that differs from its typed votes is pointed out, on paper too" {
  set_time_limit(120s)
  tab = open_with_candidates_for_ost()
  expect tab.count(css(".verdict.is-provisional")) == 1 and not tab.screen().contains("typed")
  tab.type("Additional votes for list 2", "90")
  expect legend(tab) == "Nord 17, Ost 7, Süd 5, West 1"
  expect tab.is_visible(differs) and tab.is_visible(clear_typed)
  tab.set_printing(true)
  expect tab.is_visible(differs) and not tab.is_visible(clear_typed)
  tab.set_printing(false)
  tab.type("Additional votes for list 2", "900")
  expect legend(tab) == seats_without_quorum and not tab.screen().contains("typed")
}

test "clearing the typed figure is one step, and changes nothing that's counted" {
  tab = open_with_candidates_for_ost()
  tab.type("Additional votes for list 2", "90")
  verdicts = tab.texts(css(".verdict"))
  tab.click(clear_typed)
  expect not tab.is_visible(differs) and not tab.is_visible(clear_typed)
  expect legend(tab) == "Nord 17, Ost 7, Süd 5, West 1"
  expect tab.texts(css(".verdict")) == verdicts and tab.count(css(".verdict.is-provisional")) == 0
  if each(true, false) {
    tab.click("Undo")
    expect tab.is_visible(differs) and tab.value("Additional votes for list 2") == "90"
  } else {
    for number in [2, 1] { tab.click("Remove candidate {number} of list 2") }
    expect tab.value("Votes for list 2") == ""
  }
}

// Each typed figure, with the number that a warning would give for it.
const typed_figures: List<(Text, Text?)> = [
  ("", none),
  (" ", none),
  ("4.50", none),
  ("1000000000", none),
  ("0", "0 were"),
  ("1", "1 was"),
  ("2190", "2’190 were"),
  (" 2 190", "2’190 were"),
  ("2'191", "2’191 were"),
]

// Ost's candidates' votes and additional votes, with their sum if it's whole and gives a result.
const parts_of_sums: List<(List<Text>, Text, (Text, Text)?)> = [
  (["1200", "900"], "90", ("2’190 party votes", "2’190 were")),
  (["1"], "0", ("1 party vote", "1 was")),
  (["0"], "0", ("0 party votes", "0 were")),
  (["1200", ""], "90", none),
  (["1200", "900"], " ", none),
  (["1200", "9.00"], "90", none),
  (["999999999"], "1", none),
  ([], "90", none),
]

test "the page warns of just those lists whose sum and typed figure are both there and differ" {
  set_time_limit(120s)
  (votes, additional_votes, sum) = each(parts_of_sums)
  var sheet = thirty_seats("")
  tab = open_sheet(sheet)
  sheet.entries[1].candidates = votes.map(it => CandidateEntry { votes: it })
  sheet.entries[1].additional_votes = additional_votes

  // Neither another list's blank nor missing the quorum hides it, but a withheld result does.
  for (seats, quorum, west) in [("30", "", "400"), ("30", "20", ""), ("", "", "400")] {
    for (typed, number) in typed_figures {
      sheet = Sheet { ..sheet, seats, quorum }
      sheet.entries[1].votes = typed
      sheet.entries[3].votes = west
      tab.store(:unsent, "sheet", json.encode(sheet))
      var expected = List<Text>()
      if seats != "" and sum is some((added, same)) and number is some(other) and other != same {
        expected.push("Ost adds up to {added}, but {other} typed. {clear_typed}")
      }

      expect tab.texts(css(".alert li", showing: "typed")) == expected
    }
  }
}

test "each list's button clears just its own typed figure, even on a double click" {
  set_time_limit(120s)
  var sheet = five_seats()
  for row in 0..2 { sheet.entries[row].votes = "2500" }
  tab = open_sheet(sheet)
  warnings: List<Text> = [
    "Nord adds up to 3’000 party votes, but 2’500 were typed.",
    "Ost adds up to 2’000 party votes, but 2’500 were typed.",
  ]
  expect tab.texts(css(".mismatch span")) == warnings
  row = each(0, 1)
  tab.double_click(css(".mismatch:nth-child({row + 1}) button"))
  expect tab.texts(css(".mismatch span")) == [warnings[1 - row]]
  sheet.entries[row].votes = ""
  expect tab.stored(:unsent, "sheet") == json.encode(sheet)
}
