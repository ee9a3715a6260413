import ../steps { five_seats, list_with, list_without, sheet_with_votes, tally_of }
import ./model { SmallSheet }
import ./rounds
import ./sheet { Alliance }
import ./tally { read_sheet }

fn warnings(sheet: Sheet) -> List<Text> { all(sheet, Council(tally_of(sheet))).map(it => it.text) }

test "likely slips are pointed out" {
  var sheet = sheet_with_votes(["5", "", "0"])
  sheet.entries[0].name = "Grüne"
  sheet.entries[2].name = " GRÜNE"
  sheet.entries[0].alliance = 1
  expect warnings(sheet) == [
    "No votes are entered for List 2, so this result is provisional.",
    "Alliance B has only Grüne, which is counted as standing alone.",
    "List 3 repeats the name GRÜNE.",
  ]
  expect warnings(sheet_with_votes(["5", "0"])).is_empty()
}

test "the warnings about lists' names and alliances go row by row" {
  var sheet = sheet_with_votes(["1", "1", "1", "1"])
  for row, alliance in [0, 0, 1, 2] {
    sheet.entries[row].alliance = alliance
    if row > 0 { sheet.entries[row].name = "Alliance A" }
  }

  expect warnings(sheet) == [
    "List 2 has the same name as Alliance A.",
    "List 3 repeats the name Alliance A.",
    "List 3 has the same name as Alliance A.",
    "Alliance B has only Alliance A, which is counted as standing alone.",
    "List 4 repeats the name Alliance A.",
    "List 4 has the same name as Alliance A.",
    "Alliance C has only Alliance A, which is counted as standing alone.",
  ]
}

// Each name as it's typed, with the alliance that it would be taken for.
const lookalikes: List<(Text, Int?)> = [
  ("Alliance A", 0),
  ("alliance a", 0),
  ("\u{a0}ALLIANCE B ", 1),
  ("Alliance C", 2),
  ("Alliance AB", none),
  ("A", none),
  ("", none),
]

type FewAlliances = Int where 0 <= it <= 2
type Lookalike = Int where 0 <= it < 7
type NamedRows = List<(Lookalike, FewAlliances?)> where it.size <= 8

test "just those lists are pointed out that have the name of an alliance in the count" (
  rows: NamedRows,
) {
  var sheet = sheet_with_votes(rows.map(_ => "1"))
  for i, row in rows {
    sheet.entries[i].name = lookalikes[row.0].0
    sheet.entries[i].alliance = row.1.map(it => Alliance(it))
  }

  :counted(tally) = read_sheet(sheet) else return
  var expected = List<Text>()
  for i, row in rows {
    for bloc in rounds.alliances(tally) {
      if tally.blocs[bloc][0].alliance.map(it => Int(it)) == lookalikes[row.0].1 {
        expected.push("List {i + 1} has the same name as {rounds.bloc_name(tally, bloc)}.")
      }
    }
  }

  expect warnings(sheet).filter(warning => warning.contains("same name")) == expected
}

test "a candidate's name is pointed out wherever it's repeated, but nameless ones aren't" {
  var sheet = five_seats()
  for row in 0..2 { sheet.entries[row].candidates[1].name = "" }
  expect warnings(sheet).is_empty()
  sheet.entries[0].candidates[3].name = "caduff "
  sheet.entries[1].candidates[0].name = "AMSTUTZ"
  sheet.entries[1].candidates[2].name = "Candidate 2"
  expect warnings(sheet) == [
    "The name Amstutz is repeated, in Nord’s row 1 and Ost’s row 1.",
    "The name Candidate 2 is repeated, in Nord’s row 2, Ost’s row 2 and Ost’s row 3.",
    "The name Caduff is repeated, in Nord’s row 3 and Nord’s row 4.",
  ]
}

test "a blank among a list's figures is pointed out" {
  var sheet = five_seats()
  sheet.entries[1].candidates[2].votes = ""
  expect warnings(sheet) == ["No votes are entered for Graf (Ost), so this result is provisional."]

  sheet = five_seats()
  sheet.entries[0].additional_votes = " "
  expect warnings(sheet)
    == ["No additional votes are entered for Nord, so this result is provisional."]
}

test "a figure that isn't counted only gets a warning if it differs from a sum" {
  var sheet = five_seats()
  typed = each("", "9000", "4.50")
  sheet.entries[0].votes = typed
  sheet.entries[2].additional_votes = each("", "9000", "4.50")
  differs: List<Text> = ["Nord adds up to 3’000 party votes, but 9’000 were typed."]
  expect warnings(sheet) == if typed == "9000" { differs } else { [] }
}

test "a blank quorum, or 0, gets no warning" {
  plain = sheet_with_votes(["5000", "3000", "1600", "400"], seats: "30")
  expect warnings(Sheet { ..plain, quorum: each("", " ", "0", "0.0") }).is_empty()
}

test "vacant seats are pointed out, and so is one that a tie-break could add" {
  sheet = Sheet {
    seats: "7",
    entries: [list_with("Nord", [("Amstutz", 400)], 0), list_without("Ost", 400)],
  }

  expect warnings(sheet) == [
    "2 of Nord’s seats are vacant, since it has too few candidates.",
    "If Nord wins its tie-break, that seat will be vacant, since it has too few candidates.",
  ]
}

test "the vacancies are the plain count's" (small: SmallSheet) {
  if not small.has_votes() { return }
  var warned = List<Text>()
  for row in 0..small.lists.size {
    (fewest, most) = small.seat_range(row)
    candidates = small.candidate_votes(row).size
    if candidates == 0 { continue }
    if fewest > candidates { warned.push("{fewest - candidates} of L{row}’s") }
    if most > max(fewest, candidates) { warned.push("If L{row} wins") }
  }

  found = vacancies(Council(tally_of(small.sheet())))
  expect found.map(it => it.split(' ').list()[..3].join(" ")).sorted() == warned.sorted()
}
