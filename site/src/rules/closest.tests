import ../steps { count_of }
import ./model { SmallElection, seat_range }

test "the closest contest can be within an alliance" {
  count = count_of(3, [[600], [190, 110]])
  expect smallest_upset(count)
    == :contest(Contest { round: :within(1), holder: 0, rival: 1, votes: 80 })
}

test "of two contests that take the same votes, the closer is named" {
  count = count_of(3, [[1], [0], [2]], method: :sainte_lague)
  expect smallest_upset(count) == :contest(Contest { round: :among, holder: 0, rival: 2, votes: 1 })

  // With 100 more, the third list passes both 1’799 ÷ 2 and 2’698 ÷ 3, and takes only the latter.
  larger = count_of(5, [[1799], [2698], [800]])
  expect smallest_upset(larger)
    == :contest(Contest { round: :among, holder: 1, rival: 2, votes: 100 })
}

test "a single list has no contest" {
  count = count_of(3, [[600]], method: :sainte_lague)
  expect smallest_upset(count) is none
}

fn among(holder: Size, rival: Size, votes: Int) -> Upset {
  :contest(Contest { round: :among, holder, rival, votes })
}

test "a list that's just at the quorum can lose its seat by one vote" {
  expect smallest_upset(count_of(30, [[5000], [3000], [1500], [500]], quorum: 50))
    == :fall(Fall { bloc: 3, votes: 1 })
}

test "a list below the quorum has to reach both that and the lowest seat" {
  expect smallest_upset(count_of(30, [[5000], [2950], [1600], [450]], quorum: 50))
    == among(0, 3, 53)

  // The last list would need 106, and 1’500 ÷ 5 is level with 3’000 ÷ 10.
  expect smallest_upset(count_of(30, [[5000], [3000], [1600], [400]], quorum: 50))
    == among(2, 1, 100)

  // One more vote would reach the quorum, and win nothing.
  expect smallest_upset(count_of(1, [[9501], [499]], quorum: 50)) == among(0, 1, 9002)
}

test "a list with no seat changes nothing by missing the quorum" {
  expect smallest_upset(count_of(1, [[9500], [500]], quorum: 50)) == among(0, 1, 9000)
}

test "a list with all the votes can't miss the quorum" {
  expect smallest_upset(count_of(3, [[600]], quorum: 200)) is none
  expect smallest_upset(count_of(30, [[600], [0]], quorum: 200)) == among(0, 1, 150)
}

test "the error that's described really does cost the holder a seat" (small: SmallElection) {
  count = Count(small.election(has_quorum: each(false, true)))
  check_error_costs_a_seat(count)
  check_no_smaller_error_does(count, spread: 0)
}

test "it does so in every tiny election, where rounding matters most" {
  method = each(Method.all)
  seats = each(1..7)
  for code in 0..8.pow(4) {
    blocs: List<Bloc> = [[code % 8], [code / 8 % 8, code / 64 % 8], [code / 512]]
    check_error_costs_a_seat(count_of(seats, blocs, method: method))
  }
}

test "in every tiny election with a quorum, no smaller error moves a seat, however it's spread" {
  set_time_limit(120s)
  method = each(Method.all)
  seats = each(1, 3, 6)
  for code in 0..5 * 4 * 4 * 3 {
    blocs: List<Bloc> = [[4 * (code % 5)], [code / 5 % 4 * 3, code / 80], [code / 20 % 4 * 2]]
    count = count_of(seats, blocs, quorum: 200, method: method)
    check_error_costs_a_seat(count)
    check_no_smaller_error_does(count, spread: 3)
  }
}

// Makes the error, and counts again with both the real count and the plain one.
fn check_error_costs_a_seat(count: Count) {
  upset = smallest_upset(count) else return
  if count.open() > 0 { return }
  expect count.election.quorum > 0 or upset is :contest(_)
  (round, holder, changed, change) = match upset {
    :fall(fall) => (Round.among, fall.bloc, fall.bloc, -fall.votes)
    :contest(it) if it.is_rivals_gain(count) => (it.round, it.holder, it.rival, it.votes)
    :contest(it) => (it.round, it.holder, it.holder, -it.votes)
  }

  var other = copy count.election, at = Position { bloc: holder, member: 0 }
  if round is :within(bloc) {
    other.blocs[bloc][changed] += change
    at = Position { bloc, member: holder }
  } else {
    other.blocs = count.election.blocs.map(bloc => Bloc([total(bloc)]))
    other.blocs[changed][0] += change
  }

  held = count.split(round).shares[holder].seats
  expect seat_range(other, at).0 < held
  expect Count(other).seats(at) < held
}

// Smaller errors are tried on the plain count in every way, up to `spread` votes.
fn check_no_smaller_error_does(count: Count, spread: Int) {
  upset = smallest_upset(count) else return
  if count.open() > 0 { return }
  for near in within_error(count.election, min(upset.votes() - 1, spread)) {
    if near.total_votes() == 0 { continue }
    for at in count.election.positions() {
      expect seat_range(near, at) == (Int(count.seats(at)), Int(count.seats(at)))
    }
  }
}

fn within_error(election: Election, error: Int) -> Set<Election> {
  var found = Set.of([election])
  if error == 0 { return found }
  for near in within_error(election, error - 1) {
    for at in near.positions() {
      for votes in max(near.votes(at) - 1, 0)..=near.votes(at) + 1 {
        var next = copy near
        next.blocs[at.bloc][at.member] = votes
        found.add(next)
      }
    }
  }

  found
}
