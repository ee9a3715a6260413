fn won(split: Split) -> List<Int> { split.shares.map(share => Int(share.seats)) }

fn tied(split: Split) -> List<Bool> { List.filled_by(split.shares.size, at => split.is_tied(at)) }

test "the methods share the same votes differently" {
  votes: List<Total> = [530, 240, 160, 70]
  expect won(Split(:hagenbach_bischoff, 7, votes)) == [4, 2, 1, 0]
  expect won(Split(:hagenbach_bischoff, 8, votes)) == [5, 2, 1, 0]
  expect won(Split(:sainte_lague, 8, votes)) == [4, 2, 1, 1]
  expect won(Split(:modified_sainte_lague, 9, votes)) == [5, 2, 2, 0]
}

test "a tie for the last seat leaves it open" {
  split = Split(:hagenbach_bischoff, 2, [200, 100, 99])
  expect won(split) == [1, 0, 0] and split.open == 1 and tied(split) == [true, true, false]
}

test "a tie that there are enough seats for decides nothing" {
  split = Split(:hagenbach_bischoff, 3, [200, 100, 99])
  expect won(split) == [2, 1, 0] and split.open == 0 and tied(split) == [false, false, false]
}

test "three can tie for two seats" {
  split = Split(:sainte_lague, 2, [50, 50, 50])
  expect won(split) == [0, 0, 0] and split.open == 2
}

test "no seat is awarded without a vote" {
  expect won(Split(:sainte_lague, 200, [0, 1])) == [0, 200]
  expect Split(:sainte_lague, 5, [0, 0]).open == 5
  expect Split(:sainte_lague, 5, []).open == 5
}
