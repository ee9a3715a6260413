import ./margin { recount, votes_to_gain, votes_to_lose }
import ./model { QuorumElection, SmallElection, seat_range }

test "the closest contest can be within an alliance" {
  count = Count(Election { method: :hagenbach_bischoff, seats: 3, blocs: [[600], [190, 110]] })
  expect smallest_upset(count)
    == :contest(Contest { round: :within(1), holder: 0, rival: 1, votes: 80 })
}

test "of two contests that take the same votes, the closer is named" {
  count = Count(Election { method: :sainte_lague, seats: 3, blocs: [[1], [0], [2]] })
  expect smallest_upset(count) == :contest(Contest { round: :among, holder: 0, rival: 2, votes: 1 })

  // With 100 more, the third list passes both 1’799 ÷ 2 and 2’698 ÷ 3, and takes only the latter.
  larger = Count(Election { method: :hagenbach_bischoff, seats: 5, blocs: [[1799], [2698], [800]] })
  expect smallest_upset(larger)
    == :contest(Contest { round: :among, holder: 1, rival: 2, votes: 100 })
}

test "a single list has no contest" {
  count = Count(Election { method: :sainte_lague, seats: 3, blocs: [[600]] })
  expect smallest_upset(count) is none
}

test "the error that's described really does cost the holder a seat" (small: SmallElection) {
  check_error_costs_a_seat(Count(small.election()))
}

test "it does so in every tiny election, where rounding matters most" {
  method = each(Method.hagenbach_bischoff, Method.sainte_lague, Method.modified_sainte_lague)
  seats = each(1..7)
  for code in 0..8.pow(4) {
    blocs: List<Bloc> = [[code % 8], [code / 8 % 8, code / 64 % 8], [code / 512]]
    check_error_costs_a_seat(Count(Election { method, seats, blocs }))
  }
}

fn check_error_costs_a_seat(count: Count) {
  upset = smallest_upset(count) else return
  if count.open() > 0 { return }
  :contest(contest) = upset else panic("there's no quorum to miss")
  (contender, change) = if contest.is_rivals_gain(count) {
    (contest.rival, contest.votes)
  } else {
    (contest.holder, -contest.votes)
  }

  at = match contest.round {
    :within(bloc) => Position { bloc, member: contender }
    :among => Position { bloc: contender, member: largest(count.election.blocs[contender]) }
  }

  after = recount(count, at, count.election.votes(at) + change)
  expect after.split(contest.round).shares[contest.holder].seats
    < count.split(contest.round).shares[contest.holder].seats
}

fn largest(bloc: Bloc) -> Size {
  bloc.find_where(votes => votes == bloc.max()) else panic("a bloc has no lists")
}

fn upset_of(seats: Int, quorum: Quorum, take blocs: List<Bloc>) -> Upset? {
  smallest_upset(Count(Election { method: :hagenbach_bischoff, seats, quorum, blocs }))
}

fn among(holder: Size, rival: Size, votes: Int) -> Upset {
  :contest(Contest { round: :among, holder, rival, votes })
}

test "a list that's just at the quorum can lose its seat by one vote" {
  expect upset_of(30, 50, [[5000], [3000], [1500], [500]]) == :fall(Fall { bloc: 3, votes: 1 })
}

test "a list below the quorum has to reach both that and the lowest seat" {
  expect upset_of(30, 50, [[5000], [2950], [1600], [450]]) == among(0, 3, 53)

  // The last list would need 106, and 1’500 ÷ 5 is level with 3’000 ÷ 10.
  expect upset_of(30, 50, [[5000], [3000], [1600], [400]]) == among(2, 1, 100)

  // One more vote would reach the quorum, and win nothing.
  expect upset_of(1, 50, [[9501], [499]]) == among(0, 1, 9002)
}

test "a list with no seat changes nothing by missing the quorum" {
  expect upset_of(1, 50, [[9500], [500]]) == among(0, 1, 9000)
}

test "a list with all the votes can't miss the quorum" {
  expect upset_of(3, 200, [[600]]) is none
  expect upset_of(30, 200, [[600], [0]]) == among(0, 1, 150)
}

test "with a quorum, the error that's described costs that seat in the plain count" (
  small: QuorumElection,
) {
  check_against_plain_count(small.election(), spread: 0)
}

test "in every tiny election with a quorum, no smaller error moves a seat, however it's spread" {
  set_time_limit(120s)
  method = each(Method.all)
  seats = each(1, 3, 6)
  for code in 0..5 * 4 * 4 * 3 {
    blocs: List<Bloc> = [[4 * (code % 5)], [code / 5 % 4 * 3, code / 80], [code / 20 % 4 * 2]]
    check_against_plain_count(Election { method, seats, quorum: 200, blocs }, spread: 3)
  }
}

// Smaller errors are tried in every way, up to `spread` votes.
fn check_against_plain_count(election: Election, spread: Int) {
  count = Count(election)
  upset = smallest_upset(count) else return
  if count.open() > 0 { return }
  (round, holder, changed, change) = match upset {
    :fall(fall) => (Round.among, fall.bloc, fall.bloc, -fall.votes)
    :contest(it) if it.is_rivals_gain(count) => (it.round, it.holder, it.rival, it.votes)
    :contest(it) => (it.round, it.holder, it.holder, -it.votes)
  }

  var other = copy election, at = Position { bloc: holder, member: 0 }
  if round is :within(bloc) {
    other.blocs[bloc][changed] += change
    at = Position { bloc, member: holder }
  } else {
    other.blocs = election.blocs.map(bloc => Bloc([total(bloc)]))
    other.blocs[changed][0] += change
  }

  expect seat_range(other, at).0 < count.split(round).shares[holder].seats
  for near in within_error(election, min(upset.votes() - 1, spread)) {
    if near.total_votes() == 0 { continue }
    for place in election.positions() {
      expect seat_range(near, place) == (Int(count.seats(place)), Int(count.seats(place)))
    }
  }
}

fn within_error(election: Election, error: Int) -> Set<Election> {
  var found = Set.of([election])
  if error == 0 { return found }
  for near in within_error(election, error - 1) {
    for at in near.positions() {
      for votes in max(near.votes(at) - 1, 0)..=near.votes(at) + 1 {
        var next = copy near
        next.blocs[at.bloc][at.member] = votes
        found.add(next)
      }
    }
  }

  found
}
