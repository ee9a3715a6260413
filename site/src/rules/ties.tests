import ./count { Bloc, Election }
import ./quotient { Seats }

fn ties_of(seats: Seats, take blocs: List<Bloc>) -> List<Tie> {
  all(Count(Election { method: :hagenbach_bischoff, seats, blocs }))
}

const between_blocs = Tie { round: :among, contenders: [0, 1], seats: 1, is_follow_up: false }

test "allies can tie for a seat that their alliance only ties for" {
  follow_up = Tie { round: :within(0), contenders: [0, 1], seats: 1, is_follow_up: true }
  expect ties_of(each(1, 5), [[300, 300], [600]]) == [between_blocs, follow_up]
}

test "nothing follows if one ally is ahead, or if the alliance is in no tie" {
  expect ties_of(5, [[301, 299], [600]]) == [between_blocs]
  expect ties_of(5, [[300, 300], [601]]).is_empty()
  expect ties_of(1, [[600], [600], [200, 200]]) == [between_blocs]
}

test "another seat ends a tie between two allies, but not one among three" {
  pair = Tie { round: :within(0), contenders: [0, 1], seats: 1, is_follow_up: false }
  expect ties_of(3, [[300, 300], [600]]) == [between_blocs, pair]
  three = Tie { ..pair, contenders: [0, 2, 3] }
  expect ties_of(3, [[190, 30, 190, 190], [600]])
    == [between_blocs, three, Tie { ..three, seats: 2, is_follow_up: true }]
}
