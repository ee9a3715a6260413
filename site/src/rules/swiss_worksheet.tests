import ./count { Count }
import ./model { SmallElection }

// An exact division still goes up by one.
expect distribution_number(Split(:hagenbach_bischoff, 3, [300, 100])) == 101
expect distribution_number(Split(:hagenbach_bischoff, 3, [300, 99])) == 100

fn agrees(split: Split) -> Bool {
  steps(split).last() == numbers("Seats awarded", split.shares.map(share => Int(share.seats)))
}

test "the worksheet agrees with the ranking where ties are common" (small: SmallElection) {
  if not small.has_votes() { return }
  count = Count(SmallElection { ..small, method: :hagenbach_bischoff }.election())
  expect agrees(count.among) and count.within.all(agrees)
}

test "the worksheet agrees with the ranking at any size" (
  seats: quotient.Seats,
  votes: List<Total>,
) {
  if votes.all(own => own == 0) { return }
  expect agrees(Split(:hagenbach_bischoff, seats, votes))
}

test "a tie's line names all the seats that it leaves open" {
  labels = steps(Split(:hagenbach_bischoff, 2, [50, 50, 50])).map(step => step.label)
  expect labels == ["Votes", "First distribution", "Seats 1–2", "Seats awarded"]
}
