import ./margin { recount, votes_to_gain, votes_to_lose }
import ./model { SmallElection }

test "the closest contest can be within an alliance" {
  count = Count(Election { method: :hagenbach_bischoff, seats: 3, blocs: [[600], [190, 110]] })
  expect closest_contest(count) == Contest { round: :within(1), holder: 0, rival: 1, votes: 80 }
}

test "of two contests that take the same votes, the closer is named" {
  count = Count(Election { method: :sainte_lague, seats: 3, blocs: [[1], [0], [2]] })
  expect closest_contest(count) == Contest { round: :among, holder: 0, rival: 2, votes: 1 }

  // With 100 more, the third list passes both 1’799 ÷ 2 and 2’698 ÷ 3, and takes only the latter.
  larger = Count(Election { method: :hagenbach_bischoff, seats: 5, blocs: [[1799], [2698], [800]] })
  expect closest_contest(larger) == Contest { round: :among, holder: 1, rival: 2, votes: 100 }
}

test "a single list has no contest" {
  count = Count(Election { method: :sainte_lague, seats: 3, blocs: [[600]] })
  expect closest_contest(count) is none
}

test "the error that's described really does cost the holder a seat" (small: SmallElection) {
  check_error_costs_a_seat(Count(small.election()))
}

test "it does so in every tiny election, where rounding matters most" {
  method = each(Method.hagenbach_bischoff, Method.sainte_lague, Method.modified_sainte_lague)
  seats = each(1..7)
  for code in 0..8.pow(4) {
    blocs: List<Bloc> = [[code % 8], [code / 8 % 8, code / 64 % 8], [code / 512]]
    check_error_costs_a_seat(Count(Election { method, seats, blocs }))
  }
}

fn check_error_costs_a_seat(count: Count) {
  contest = closest_contest(count) else return
  if count.open() > 0 { return }
  (contender, change) = if contest.is_rivals_gain(count) {
    (contest.rival, contest.votes)
  } else {
    (contest.holder, -contest.votes)
  }

  at = match contest.round {
    :within(bloc) => Position { bloc, member: contender }
    :among => Position { bloc: contender, member: largest(count.election.blocs[contender]) }
  }

  after = recount(count, at, count.election.votes(at) + change)
  expect after.split(contest.round).shares[contest.holder].seats
    < count.split(contest.round).shares[contest.holder].seats
}

fn largest(bloc: Bloc) -> Size {
  bloc.find_where(votes => votes == bloc.max()) else panic("a bloc has no lists")
}
