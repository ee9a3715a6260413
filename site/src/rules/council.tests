import ../steps { four_seats, list_with, list_without, tally_of }
import ./model { SmallSheet, plain_standings }
import ./sheet { Sheet }

expect Council(tally_of(four_seats())).account()
  == Account { elected: 3, awaiting: 1, vacant: 0, unnamed: 0 }

test "a seat that's open between lists is counted once, even if nobody could fill it" {
  council = Council(tally_of(Sheet {
    seats: "7",
    entries: [list_with("Nord", [("Amstutz", 400)], 0), list_without("Ost", 400)],
  }))

  expect council.account() == Account { elected: 1, awaiting: 1, vacant: 2, unnamed: 3 }
}

test "the account is the plain count's" (small: SmallSheet) {
  if not small.has_votes() { return }
  var elected = 0, vacant = 0, unnamed = 0
  for row in 0..small.lists.size {
    (fewest, _) = small.seat_range(row)
    standings = plain_standings(small, row)
    elected += standings.count(it => it == "elected")
    if standings.is_empty() {
      unnamed += fewest
      continue
    }

    if fewest > standings.size { vacant += fewest - standings.size }
  }

  council = Council(tally_of(small.sheet()))
  awaiting = small.seats - elected - vacant - unnamed
  expect council.account() == Account { elected, awaiting, vacant, unnamed }
}
