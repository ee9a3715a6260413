import ../steps { five_seats, four_seats, tally_of }
import ./model { SmallSheet, plain_standings }
import ./sheet { Sheet }

fn results(sheet: Sheet) -> List<Text> {
  tally = tally_of(sheet)
  tally.positions()
    .flat_map(at => Slate(tally, at).ranked())
    .map(placing => "{placing.rank} {placing.name} {placing.standing.name}")
}

expect results(five_seats()) == [
  "1 Amstutz elected", "2 Berger elected", "3 Caduff elected", "4 Dubois substitute",
  "1 Egger elected", "2 Frei elected", "3 Graf substitute",
]

expect results(four_seats()) == [
  "1 Amstutz elected", "1 Berger elected", "3 Caduff awaiting", "4 Dubois substitute",
  "1 Egger elected", "2 Frei awaiting", "2 Graf awaiting",
]

test "a standing is what following every tie-break gives" (small: SmallSheet) {
  if not small.has_votes() { return }
  tally = tally_of(small.sheet())
  for at in tally.positions() {
    slate = Slate(tally, at)
    expect slate.placings.map(placing => Text(placing.standing.title))
      == plain_standings(small, slate.party.number - 1)
  }
}

test "entering the lists or the candidates in another order changes no standing" (
  small: SmallSheet,
) {
  if not small.has_votes() { return }
  var reordered = small.sheet()
  if each(true, false) {
    reordered.entries.reverse()
  } else {
    for edit entry in reordered.entries { entry.candidates.reverse() }
  }

  expect results(reordered).sorted() == results(small.sheet()).sorted()
}
