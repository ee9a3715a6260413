import ./model { QuorumElection, SmallElection, seat_range }
import ./quorum { Quorum }
import ./quotient { Seats }

fn counted(seats: Seats, take blocs: List<Bloc>, quorum: Quorum = 0) -> Count {
  Count(Election { method: :hagenbach_bischoff, seats, quorum, blocs })
}

fn gains(count: Count) -> List<Int?> {
  count.election.positions().map(at => votes_to_gain(count, at))
}

fn losses(count: Count) -> List<Int?> {
  count.election.positions().map(at => votes_to_lose(count, at))
}

test "a margin passes the last quotient, and doesn't just tie with it" {
  count = counted(3, [[600], [250], [100]])
  expect gains(count) == [151, 351, 151]
  expect losses(count) == [350, 50, none]
}

test "an ally can gain by way of its alliance, or at its partner's cost" {
  count = counted(3, [[600], [190, 110]])
  expect gains(count) == [301, 301, 81]
  expect losses(count) == [300, 80, none]
}

test "one vote settles a tie" { expect gains(counted(1, [[70], [70]])) == [1, 1] }

test "there's no margin for a list that has every seat, or would need more votes than can be entered" {
  expect gains(counted(2, [[90], [10]])) == [none, 36]
  expect gains(counted(1, [[max_votes], [10]])) == [none, none]
}

test "the plain count agrees that a margin wins a seat, and that one vote fewer doesn't" (
  small: SmallElection,
) {
  if not small.has_votes() { return }
  count = Count(small.election())
  for at in count.election.positions() {
    margin = votes_to_gain(count, at) else {
      expect count.seats(at) == small.seats
      continue
    }

    enough = count.election.votes(at) + margin
    expect seat_range(recount(count, at, enough).election, at).0 > count.seats(at)
    expect seat_range(recount(count, at, enough - 1).election, at).0 == count.seats(at)
  }
}

test "a margin allows for the quorum, which moves with the total" {
  // 505 of 10’105 is still below 5%.
  expect gains(counted(30, [[5000], [3000], [1600], [400]], quorum: 50))[3] == 106

  // One more vote for any other list shuts out the last, and its seat goes to the third.
  level = counted(30, [[5000], [3000], [1500], [500]], quorum: 50)
  expect losses(level)[3] == 1 and gains(level)[2] == 1
}

test "with a quorum too, the plain count agrees that both margins are exact" (
  small: QuorumElection,
) {
  count = Count(small.election())
  for at in count.election.positions() {
    (votes, seats) = (count.election.votes(at), count.seats(at))
    if votes_to_gain(count, at) is some(margin) {
      expect seat_range(recount(count, at, votes + margin).election, at).0 > seats
      expect seat_range(recount(count, at, votes + margin - 1).election, at).0 == seats
    } else {
      expect seats == small.seats
    }

    if votes_to_lose(count, at) is some(margin) {
      expect seat_range(recount(count, at, votes - margin).election, at).0 < seats
      expect seat_range(recount(count, at, votes - margin + 1).election, at).0 == seats
    } else {
      expect seats == 0
    }
  }
}
