import ../steps { five_seats, list_with, sheet_with_votes, tally_of }

expect read_sheet(sheet_with_votes(["5", "1.200"])) is :stopped(:bad_votes("List 2"))
expect read_sheet(sheet_with_votes(["1000000000"])) is :stopped(:bad_votes("List 1"))

expect read_sheet(sheet_with_votes(["5"], seats: each("0", "201", "x", "1 5", "1'5")))
  is :stopped(:bad_seats)

expect read_sheet(sheet_with_votes(["5"], seats: " ")) is :stopped(:no_seats)
expect read_sheet(sheet_with_votes(["0", ""])) is :stopped(:no_votes)
expect read_sheet(sheet_with_votes([])) is :stopped(:no_votes)

type FewAlliances = Int where 0 <= it <= 2
type Rows = List<(Votes, FewAlliances?)> where it.size <= 30

test "each list is counted once, with its own votes, and with just its allies" (rows: Rows) {
  if rows.all(row => row.0 == 0) { return }
  var sheet = sheet_with_votes(rows.map(row => "{row.0}"))
  for i, row in rows { sheet.entries[i].alliance = row.1.map(it => Alliance(it)) }
  :counted(tally) = read_sheet(sheet) else panic("the sheet wasn't counted")

  numbers = tally.positions().map(at => tally.party(at).number)
  expect numbers.sorted() == List.filled_by(rows.size, i => i + 1)
  for at in tally.positions() {
    (votes, alliance) = rows[tally.party(at).number - 1]
    expect tally.count.election.votes(at) == votes
    for other in tally.positions() {
      are_allies = alliance is not none and alliance == rows[tally.party(other).number - 1].1
      expect (at.bloc == other.bloc) == (are_allies or at == other)
    }
  }
}

fn counted_votes(sheet: Sheet) -> List<Int> {
  tally = tally_of(sheet)
  tally.positions().map(at => Int(tally.count.election.votes(at)))
}

test "a list with candidates is counted with their votes and its additional votes alone" {
  var sheet = five_seats()
  sheet.entries[0].votes = each("", "9000", "4.50")
  sheet.entries[2].additional_votes = each("", "9000", "4.50")
  expect counted_votes(sheet) == [3000, 2000, 700]
  expect read_sheet(sheet) is :counted(tally) and tally.is_finished
}

test "a blank among a list's figures counts as 0, and leaves the count unfinished" {
  var sheet = five_seats()
  sheet.entries[1].candidates[2].votes = ""
  expect counted_votes(sheet) == [3000, 1550, 700]
  expect read_sheet(sheet) is :counted(tally) and not tally.is_finished

  sheet = five_seats()
  sheet.entries[0].additional_votes = " "
  expect counted_votes(sheet) == [2697, 2000, 700]
  expect read_sheet(sheet) is :counted(other) and not other.is_finished
}

test "an unreadable figure on a list withholds the result, and its place is named" {
  slip = each("4.50", "-1", "4'21", "1000000000")
  var sheet = five_seats()
  sheet.entries[1].additional_votes = slip
  expect read_sheet(sheet) is :stopped(:bad_additional_votes("Ost"))
  sheet.entries[1].candidates[2].votes = slip
  expect read_sheet(sheet) is :stopped(:bad_candidate_votes("Ost", "Graf"))
  sheet.entries[1].candidates[2].name = " "
  expect read_sheet(sheet) is :stopped(:bad_candidate_votes("Ost", "Candidate 3"))
}

test "a list's figures can add up to the limit, and no more" {
  var sheet = Sheet { seats: "1", entries: [list_with("Nord", [("A", 999_999_990), ("B", 5)], 4)] }
  expect counted_votes(sheet) == [999_999_999]
  sheet.entries[0].additional_votes = "5"
  expect read_sheet(sheet) is :stopped(:too_many_votes("Nord"))
}

expect read_sheet(Sheet {
  seats: "1",
  entries: [Entry { ..list_with("Nord", [("A", 0)], 0), votes: "9" }],
}) is :stopped(:no_votes)

test "a blank quorum, or 0, is none, and leaves the count finished" {
  plain = sheet_with_votes(["5000", "3000", "1600", "400"], seats: "30")
  sheet = Sheet { ..plain, quorum: each("", " ", "0", "0.0") }
  expect tally_of(sheet) == tally_of(plain) and tally_of(sheet).is_finished
}

expect read_sheet(Sheet { ..sheet_with_votes(["5"], seats: each("", "5")), quorum: "5%" })
  is :stopped(:bad_quorum)

expect read_sheet(Sheet { ..sheet_with_votes(["0", ""]), quorum: "5" }) is :stopped(:no_votes)

test "the result is withheld until some list or alliance reaches the quorum" {
  var sheet = Sheet { ..sheet_with_votes(List<Text>.filled(6, "100")), quorum: "20" }
  expect read_sheet(sheet) is :stopped(:all_below_quorum(200, 600))
  sheet.quorum = "16.7"
  expect read_sheet(sheet) is :stopped(:all_below_quorum(167, 600))
  sheet.quorum = "16.6"
  expect read_sheet(sheet) is :counted(_)
  sheet.quorum = "20"
  for row in [1, 4] { sheet.entries[row].alliance = 0 }
  tally = tally_of(sheet)
  expect tally.positions().map(at => tally.seats_text(at)).join(", ")
    == "0, 2 or 3, 2 or 3, 0, 0, 0"
}
