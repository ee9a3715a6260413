import ../steps { count_of }
import ./model { SmallElection, seat_range }

fn gains(count: Count) -> List<Int?> {
  count.election.positions().map(at => votes_to_gain(count, at))
}

fn losses(count: Count) -> List<Int?> {
  count.election.positions().map(at => votes_to_lose(count, at))
}

test "a margin passes the last quotient, and doesn't just tie with it" {
  count = count_of(3, [[600], [250], [100]])
  expect gains(count) == [151, 351, 151]
  expect losses(count) == [350, 50, none]
}

test "an ally can gain by way of its alliance, or at its partner's cost" {
  count = count_of(3, [[600], [190, 110]])
  expect gains(count) == [301, 301, 81]
  expect losses(count) == [300, 80, none]
}

test "one vote settles a tie" { expect gains(count_of(1, [[70], [70]])) == [1, 1] }

test "there's no margin for a list that has every seat, or would need more votes than can be entered" {
  expect gains(count_of(2, [[90], [10]])) == [none, 36]
  expect gains(count_of(1, [[max_votes], [10]])) == [none, none]
}

test "a margin allows for the quorum, which moves with the total" {
  // 505 of 10’105 is still below 5%.
  expect gains(count_of(30, [[5000], [3000], [1600], [400]], quorum: 50))[3] == 106

  // One more vote for any other list shuts out the last, and its seat goes to the third.
  level = count_of(30, [[5000], [3000], [1500], [500]], quorum: 50)
  expect losses(level)[3] == 1 and gains(level)[2] == 1
}

test "the plain count agrees that both margins are exact" (small: SmallElection) {
  count = Count(small.election(has_quorum: each(false, true)))
  for at in count.election.positions() {
    (votes, seats) = (count.election.votes(at), count.seats(at))
    if votes_to_gain(count, at) is some(margin) {
      expect seat_range(recount(count, at, votes + margin).election, at).0 > seats
      expect seat_range(recount(count, at, votes + margin - 1).election, at).0 == seats
    } else {
      expect seats == small.seats
    }

    if votes_to_lose(count, at) is some(margin) {
      expect seat_range(recount(count, at, votes - margin).election, at).0 < seats
      expect seat_range(recount(count, at, votes - margin + 1).election, at).0 == seats
    } else {
      expect seats == 0
    }
  }
}
