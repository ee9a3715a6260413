// A list with candidates is counted with their sum. Its typed votes are a check on that.
import ./figures { read_votes }
import ./quotient { Votes }
import ./sheet { Entry, Sheet }
import ./tally { counted_figures, party_votes, read_party }

pub data Mismatch { row: Size, name: Text, sum: Votes, typed: Votes }

// The list has candidates, and its sum and its typed votes are both complete, readable and unequal.
spec fn disagrees(entry: Entry) -> Bool {
  not entry.candidates.is_empty()
    and (every text in counted_figures(entry) { not text.is_blank() })
    and party_votes(entry) is some(sum)
    and not entry.votes.is_blank()
    and read_votes(entry.votes) is some(typed)
    and typed != sum
}

// It has the name, the sum and the typed votes of the list in its row.
spec fn is_about(found: Mismatch, sheet: Sheet) -> Bool {
  found.row < sheet.entries.size
    and found.name == sheet.name_of(found.row)
    and party_votes(sheet.entries[found.row]) == found.sum
    and read_votes(sheet.entries[found.row].votes) == found.typed
}

pub fn mismatches(sheet: Sheet) -> List<Mismatch> {
  claim every row, entry in sheet.entries { result.any(it => it.row == row) == disagrees(entry) }
  claim every found in result { is_about(found, sheet) }

  var all = List<Mismatch>()
  for row in 0..sheet.entries.size {
    invariant every at in 0..row { all.any(it => it.row == at) == disagrees(sheet.entries[at]) }
    invariant every found in all { found.row < row and is_about(found, sheet) }

    if mismatch_in(sheet, row) is some(found) { all.push(found) }
  }

  all
}

fn mismatch_in(sheet: Sheet, row: Size) -> Mismatch? {
  require row < sheet.entries.size
  claim (result is not none) == disagrees(sheet.entries[row])
  claim if result is some(found) { found.row == row and is_about(found, sheet) }

  entry = sheet.entries[row]
  if entry.candidates.is_empty() or entry.has_blank() or entry.votes.is_blank() { return none }
  typed = try read_votes(entry.votes)
  party = read_party(entry, row) catch _ { return none }
  if party.votes == typed {
    none
  } else {
    Mismatch { row, name: party.name, sum: party.votes, typed }
  }
}
