import ./count { Count }
import ./model { SmallElection }

test "the winners come first, then those that tie, and then the rest" (small: SmallElection) {
  if not small.has_votes() { return }
  count = Count(small.election())
  split = count.among
  fates = ranked(count, :among).map(it => it.fate)
  expect fates == fates.sorted_by(it => Int(it))
  expect fates.count(it => it == :won) + split.open == small.seats
  tied = fates.count(it => it == :tied)
  expect if split.open == 0 { tied == 0 } else { tied > split.open }
}
