import ../steps { count_of }
import ./model { SmallElection, admitted, seat_range }

// Each list's seats, with a question mark if a tie-break could add one.
fn outcome(seats: Seats, take blocs: List<Bloc>, quorum: Quorum = 0) -> Text {
  count = count_of(seats, blocs, quorum: quorum)
  lists = count.election.positions().map(at => {
    if count.is_tied(at) { "{count.seats(at)}?" } else { "{count.seats(at)}" }
  })

  "{lists.join(" ")}, {count.open()} open"
}

test "an alliance wins a seat that neither of its lists would win alone" {
  expect outcome(3, [[600], [190], [110]]) == "3 0 0, 0 open"
  expect outcome(3, [[600], [190, 110]]) == "2 1 0, 0 open"
}

test "an alliance's tie is a chance only for the list that's next in line" {
  expect outcome(2, [[600], [190, 110]]) == "1? 0? 0, 1 open"
}

test "allies can tie for a seat that their alliance is sure of" {
  expect outcome(3, [[600], [150, 150]]) == "2 0? 0?, 1 open"
}

test "ties in both rounds add up" { expect outcome(3, [[300], [150, 150]]) == "1? 0? 0?, 2 open" }

test "a list is awarded what every tie-break gives it, and is tied if one gives it more" (
  small: SmallElection,
) {
  election = small.election(has_quorum: each(false, true))

  // The page doesn't count until some list has a vote, and reaches any quorum.
  if admitted(election).is_empty() { return }
  count = Count(election)
  for at in count.election.positions() {
    seats = Int(count.seats(at))
    most = if count.is_tied(at) { seats + 1 } else { seats }
    expect seat_range(count.election, at) == (seats, most)
  }
}

test "a list below the quorum has no seat, and exactly the quorum is enough" {
  expect outcome(30, [[5000], [3000], [1600], [400]]) == "15 9 5 1, 0 open"
  expect outcome(30, [[5000], [3000], [1600], [400]], quorum: 50) == "16 9 5 0, 0 open"
  expect outcome(30, [[5000], [3000], [1500], [500]], quorum: 50) == "16 9 4 1, 0 open"
  expect outcome(30, [[5000], [3000], [1501], [500]], quorum: 50) == "16 9 5 0, 0 open"
}

test "allies reach the quorum, or miss it, on their joint votes" {
  expect outcome(30, [[5000], [3000], [1600, 400]], quorum: 200) == "15 9 5 1, 0 open"
  expect outcome(30, [[5000], [3000], [1600, 399]], quorum: 200) == "19 11 0 0, 0 open"
}

test "a list below the quorum is in no tie" {
  expect outcome(5, [[500], [100]]) == "4? 0?, 1 open"
  expect outcome(5, [[500], [100]], quorum: 200) == "5 0, 0 open"
  expect outcome(5, [[500], [50, 50]], quorum: 200) == "5 0 0, 0 open"
}

test "one vote decides the quorum among the largest figures" {
  most = Bloc(List.filled(4, Votes(999_999_999)))
  expect outcome(5, [most, [999_999_999]], quorum: 200) == "1 1 1 1 1, 0 open"
  expect outcome(5, [most, [999_999_998]], quorum: 200) == "1? 1? 1? 1? 0, 1 open"
}
