// How the seats would move if the sheet were different.
import ./sheet { Sheet }
import ./tally { Party, Reading, Tally, read_sheet }

// Seats are in words, since they may hang on a tie-break, as in "2 or 3".
pub data Move { party: Party, from: Text, to: Text }

// Counts a changed copy of the sheet, just as if the change had been typed in.
pub fn what_if(take sheet: Sheet, change: fn(edit Sheet)) -> Reading {
  change(edit sheet)
  read_sheet(sheet)
}

// Lists are matched by their numbers, since the alliances may differ.
pub fn between(before: Tally, after: Tally) -> List<Move> {
  seats_after = Map.of(after.positions(), at => (after.party(at).number, after.seats_text(at)))
  before.positions().filter_map(at => {
    party = before.party(at)
    from = before.seats_text(at)
    to = seats_after.get(party.number) else panic("the tallies have different lists")
    if from == to { none } else { some(Move { party, from, to }) }
  })
}
