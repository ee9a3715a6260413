import ../steps { five_seats, list_with, tally_of }
import ./rounds

fn sheet_of(votes: [Text], seats: Str = "5") -> Sheet {
  Sheet { seats, entries: votes.map(text => Entry { votes: text, color: 0 }) }
}

expect read_sheet(sheet_of(["5", "1.200"])) is :stopped(:bad_votes("List 2"))
expect read_sheet(sheet_of(["1000000000"])) is :stopped(:bad_votes("List 1"))

expect read_sheet(sheet_of(["5"], seats: each("0", "201", "x", "1 5", "1'5")))
  is :stopped(:bad_seats)

expect read_sheet(sheet_of(["5"], seats: " ")) is :stopped(:no_seats)
expect read_sheet(sheet_of(["0", ""])) is :stopped(:no_votes)
expect read_sheet(sheet_of([])) is :stopped(:no_votes)

type FewAlliances = Int where 0 <= it <= 2
type Rows = List<(Votes, FewAlliances?)> where it.size <= 30

test "each list is counted once, with its own votes, and with just its allies" (rows: Rows) {
  if rows.all(row => row.0 == 0) { return }
  var sheet = sheet_of(rows.map(row => "{row.0}"))
  for i, row in rows { sheet.entries[i].alliance = row.1.map(it => Alliance(it)) }
  :counted(tally) = read_sheet(sheet) else panic("the sheet wasn't counted")

  numbers = tally.positions().map(at => tally.party(at).number)
  expect numbers.sorted() == List.filled_by(rows.size, i => i + 1)
  for at in tally.positions() {
    (votes, alliance) = rows[tally.party(at).number - 1]
    expect tally.count.election.votes(at) == votes
    for other in tally.positions() {
      are_allies = alliance is not none and alliance == rows[tally.party(other).number - 1].1
      expect (at.bloc == other.bloc) == (are_allies or at == other)
    }
  }
}

test "likely slips are pointed out" {
  var sheet = sheet_of(["5", "", "0"])
  sheet.entries[0].name = "Grüne"
  sheet.entries[2].name = " GRÜNE"
  sheet.entries[0].alliance = 1
  expect warnings(sheet) == [
    "No votes are entered for List 2, so this result is provisional.",
    "Alliance B has only Grüne, which is counted as standing alone.",
    "List 3 repeats the name GRÜNE.",
  ]
  expect warnings(sheet_of(["5", "0"])).is_empty()
}

// Each name as it's typed, with the alliance that it would be taken for.
const lookalikes: List<(Text, Int?)> = [
  ("Alliance A", 0),
  ("alliance a", 0),
  ("\u{a0}ALLIANCE B ", 1),
  ("Alliance C", 2),
  ("Alliance AB", none),
  ("A", none),
  ("", none),
]

type Lookalike = Int where 0 <= it < 7
type NamedRows = List<(Lookalike, FewAlliances?)> where it.size <= 8

test "just those lists are pointed out that have the name of an alliance in the count" (
  rows: NamedRows,
) {
  var sheet = sheet_of(rows.map(_ => "1"))
  for i, row in rows {
    sheet.entries[i].name = lookalikes[row.0].0
    sheet.entries[i].alliance = row.1.map(it => Alliance(it))
  }

  :counted(tally) = read_sheet(sheet) else return
  var expected = List<Text>()
  for i, row in rows {
    for bloc in rounds.alliances(tally) {
      if tally.blocs[bloc][0].alliance.map(it => Int(it)) == lookalikes[row.0].1 {
        expected.push("List {i + 1} has the same name as {rounds.bloc_name(tally, bloc)}.")
      }
    }
  }

  expect warnings(sheet).filter(warning => warning.contains("same name")) == expected
}

fn counted_votes(sheet: Sheet) -> List<Int> {
  tally = tally_of(sheet)
  tally.positions().map(at => Int(tally.count.election.votes(at)))
}

test "a list with candidates is counted with their votes and its additional votes alone" {
  var sheet = five_seats()
  sheet.entries[0].votes = each("", "9000", "4.50")
  sheet.entries[2].additional_votes = each("", "9000", "4.50")
  expect counted_votes(sheet) == [3000, 2000, 700]
  expect read_sheet(sheet) is :counted(tally) and tally.is_finished
  expect warnings(sheet).is_empty()
}

test "a blank among a list's figures counts as 0, and is pointed out" {
  var sheet = five_seats()
  sheet.entries[1].candidates[2].votes = ""
  expect counted_votes(sheet) == [3000, 1550, 700]
  expect read_sheet(sheet) is :counted(tally) and not tally.is_finished
  expect warnings(sheet) == ["No votes are entered for Graf (Ost), so this result is provisional."]

  sheet = five_seats()
  sheet.entries[0].additional_votes = " "
  expect counted_votes(sheet) == [2697, 2000, 700]
  expect read_sheet(sheet) is :counted(other) and not other.is_finished
  expect warnings(sheet)
    == ["No additional votes are entered for Nord, so this result is provisional."]
}

test "an unreadable figure on a list withholds the result, and its place is named" {
  slip = each("4.50", "-1", "4'21", "1000000000")
  var sheet = five_seats()
  sheet.entries[1].additional_votes = slip
  expect read_sheet(sheet) is :stopped(:bad_additional_votes("Ost"))
  sheet.entries[1].candidates[2].votes = slip
  expect read_sheet(sheet) is :stopped(:bad_candidate_votes("Ost", "Graf"))
  sheet.entries[1].candidates[2].name = " "
  expect read_sheet(sheet) is :stopped(:bad_candidate_votes("Ost", "Candidate 3"))
}

test "a list's figures can add up to the limit, and no more" {
  var sheet = Sheet { seats: "1", entries: [list_with("Nord", [("A", 999_999_990), ("B", 5)], 4)] }
  expect counted_votes(sheet) == [999_999_999]
  sheet.entries[0].additional_votes = "5"
  expect read_sheet(sheet) is :stopped(:too_many_votes("Nord"))
}

expect read_sheet(Sheet {
  seats: "1",
  entries: [Entry { ..list_with("Nord", [("A", 0)], 0), votes: "9" }],
}) is :stopped(:no_votes)

test "a candidate's name is pointed out wherever it's repeated, but nameless ones aren't" {
  var sheet = five_seats()
  for row in 0..2 { sheet.entries[row].candidates[1].name = "" }
  expect warnings(sheet).is_empty()
  sheet.entries[0].candidates[3].name = "caduff "
  sheet.entries[1].candidates[0].name = "AMSTUTZ"
  sheet.entries[1].candidates[2].name = "Candidate 2"
  expect warnings(sheet) == [
    "The name Amstutz is repeated, in Nord’s row 1 and Ost’s row 1.",
    "The name Candidate 2 is repeated, in Nord’s row 2, Ost’s row 2 and Ost’s row 3.",
    "The name Caduff is repeated, in Nord’s row 3 and Nord’s row 4.",
  ]
}

test "a blank quorum, or 0, is none, and leaves the count finished" {
  plain = sheet_of(["5000", "3000", "1600", "400"], seats: "30")
  sheet = Sheet { ..plain, quorum: each("", " ", "0", "0.0") }
  expect tally_of(sheet) == tally_of(plain) and tally_of(sheet).is_finished
  expect warnings(sheet).is_empty()
}

expect read_sheet(Sheet { ..sheet_of(["5"], seats: each("", "5")), quorum: "5%" })
  is :stopped(:bad_quorum)

expect read_sheet(Sheet { ..sheet_of(["0", ""]), quorum: "5" }) is :stopped(:no_votes)

test "the result is withheld until some list or alliance reaches the quorum" {
  var sheet = Sheet { ..sheet_of(List<Text>.filled(6, "100")), quorum: "20" }
  expect read_sheet(sheet) is :stopped(:all_below_quorum(200, 600))
  sheet.quorum = "16.7"
  expect read_sheet(sheet) is :stopped(:all_below_quorum(167, 600))
  sheet.quorum = "16.6"
  expect read_sheet(sheet) is :counted(_)
  sheet.quorum = "20"
  for row in [1, 4] { sheet.entries[row].alliance = 0 }
  tally = tally_of(sheet)
  expect tally.positions().map(at => tally.seats_text(at)).join(", ")
    == "0, 2 or 3, 2 or 3, 0, 0, 0"
}

test "the warnings about lists' names and alliances go row by row" {
  var sheet = sheet_of(["1", "1", "1", "1"])
  for row, alliance in [0, 0, 1, 2] {
    sheet.entries[row].alliance = alliance
    if row > 0 { sheet.entries[row].name = "Alliance A" }
  }

  expect warnings(sheet) == [
    "List 2 has the same name as Alliance A.",
    "List 3 repeats the name Alliance A.",
    "List 3 has the same name as Alliance A.",
    "Alliance B has only Alliance A, which is counted as standing alone.",
    "List 4 repeats the name Alliance A.",
    "List 4 has the same name as Alliance A.",
    "Alliance C has only Alliance A, which is counted as standing alone.",
  ]
}
