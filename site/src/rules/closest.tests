import ./margin { recount, votes_to_gain, votes_to_lose }
import ./model { SmallElection }

test "the closest contest can be within an alliance" {
  count = Count(Election { method: :hagenbach_bischoff, seats: 3, blocs: [[600], [190, 110]] })
  expect closest_contest(count) == Contest { round: :within(1), holder: 0, rival: 1, votes: 80 }
}

test "a single list has no contest" {
  count = Count(Election { method: :sainte_lague, seats: 3, blocs: [[600]] })
  expect closest_contest(count) is none
}

test "the error that's described really does cost the holder a seat" (small: SmallElection) {
  count = Count(small.election())
  contest = closest_contest(count) else return
  if count.open() > 0 { return }
  (contender, change) = if contest.is_rivals_gain(count) {
    (contest.rival, contest.votes)
  } else {
    (contest.holder, -contest.votes)
  }

  at = match contest.round {
    :within(bloc) => Position { bloc, member: contender }
    :among => Position { bloc: contender, member: largest(count.election.blocs[contender]) }
  }

  after = recount(count, at, count.election.votes(at) + change)
  expect after.split(contest.round).shares[contest.holder].seats
    < count.split(contest.round).shares[contest.holder].seats
}

fn largest(bloc: Bloc) -> Size {
  bloc.find_where(votes => votes == bloc.max()) else panic("a bloc has no lists")
}
