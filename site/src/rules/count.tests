import ./model { SmallElection, seat_range }

// Each list's seats, with a question mark if a tie-break could add one.
fn outcome(seats: Seats, take blocs: List<Bloc>) -> Text {
  count = Count(Election { method: :hagenbach_bischoff, seats, blocs })
  lists = count.election.positions().map(at => {
    if count.is_tied(at) { "{count.seats(at)}?" } else { "{count.seats(at)}" }
  })

  "{lists.join(" ")}, {count.open()} open"
}

test "an alliance wins a seat that neither of its lists would win alone" {
  expect outcome(3, [[600], [190], [110]]) == "3 0 0, 0 open"
  expect outcome(3, [[600], [190, 110]]) == "2 1 0, 0 open"
}

test "an alliance's tie is a chance only for the list that's next in line" {
  expect outcome(2, [[600], [190, 110]]) == "1? 0? 0, 1 open"
}

test "allies can tie for a seat that their alliance is sure of" {
  expect outcome(3, [[600], [150, 150]]) == "2 0? 0?, 1 open"
}

test "ties in both rounds add up" { expect outcome(3, [[300], [150, 150]]) == "1? 0? 0?, 2 open" }

test "a list is awarded what every tie-break gives it, and is tied if one gives it more" (
  small: SmallElection,
) {
  // The page doesn't count until some list has a vote.
  if not small.has_votes() { return }
  count = Count(small.election())
  for at in count.election.positions() {
    seats = Int(count.seats(at))
    most = if count.is_tied(at) { seats + 1 } else { seats }
    expect seat_range(count.election, at) == (seats, most)
  }
}
