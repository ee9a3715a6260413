// How far each list's votes are from winning or losing it a seat.
import ./count { Bloc, Count, Election, Position, total }
import ./quotient { Method, Quotient, Votes, max_votes }
import ./split { Share, Split, is_at_least, is_cut_at, reach, sum_of_reaches }

part proofs/margin

// The two elections are the same, except perhaps for one list's votes.
pub spec fn differ_only_at(a: Election, b: Election, at: Position) -> Bool {
  a.has(at)
    and b.has(at)
    and a.method == b.method
    and a.seats == b.seats
    and a.quorum == b.quorum
    and b.blocs == a.blocs.with_item_at(at.bloc, b.blocs[at.bloc])
    and b.blocs[at.bloc] == a.blocs[at.bloc].with_item_at(at.member, b.votes(at))
}

// Counts again from the start, with other votes for one list.
pub fn recount(count: Count, at: Position, votes: Votes) -> Count {
  require count.election.has(at)
  claim differ_only_at(count.election, result.election, at) and result.election.votes(at) == votes

  var election = count.election
  election.blocs[at.bloc][at.member] = votes
  Count(election)
}

// The fewest extra votes that win a list another seat, with no tie-break. It's none if no number of
// votes that can be entered would do, as when the list has every seat.
pub fn votes_to_gain(count: Count, at: Position) -> Int? {
  require count.election.has(at)
  spec votes = count.election.votes(at)
  claim if result is some(margin) { margin > 0 and votes + margin <= max_votes }
  claim every other: Count {
    if differ_only_at(count.election, other.election, at) {
      (other.seats(at) > count.seats(at))
        == (result is some(margin) and other.election.votes(at) >= votes + margin)
    }
  }

  claim never panics
  claim terminates

  needed = fewest_votes_for(count, at, count.seats(at) + 1)
  if needed > max_votes { none } else { needed - count.election.votes(at) }
}

// The fewest votes whose loss costs a list a seat, or leaves that seat to a tie-break. It's none if
// the list has no seat to lose.
pub fn votes_to_lose(count: Count, at: Position) -> Int? {
  require count.election.has(at)
  spec votes = count.election.votes(at)
  claim if result is some(margin) { 0 < margin <= votes }
  claim every other: Count {
    if differ_only_at(count.election, other.election, at) {
      (other.seats(at) < count.seats(at))
        == (result is some(margin) and other.election.votes(at) <= votes - margin)
    }
  }

  claim never panics
  claim terminates

  needed = fewest_votes_for(count, at, count.seats(at))
  if needed == 0 { none } else { count.election.votes(at) - needed + 1 }
}

// A formula would have to follow a list's votes through both rounds, so this searches by real
// recounts instead. The result is above `max_votes` if no votes are enough.
fn fewest_votes_for(count: Count, at: Position, seats: Int) -> Int {
  require count.election.has(at)
  claim 0 <= result <= max_votes + 1
  claim falls_short_below(count, at, seats, result) and is_enough_from(count, at, seats, result)

  var low = 0, high = max_votes + 1
  while low < high {
    // More votes never hurt, so each recount also answers for all the votes on one side of it.
    invariant falls_short_below(count, at, seats, low) and is_enough_from(count, at, seats, high)

    middle = (low + high) / 2
    tried = recount(count, at, middle)
    proof one_recount_settles_a_side(count, tried, at, seats)
    if tried.seats(at) >= seats { high = middle } else { low = middle + 1 }
  }

  low
}

// More votes never cost a list a seat, whatever its alliance and the quorum.
pub proof fn more_votes_never_hurt(before: Count, after: Count, at: Position) {
  require differ_only_at(before.election, after.election, at)
  require after.election.votes(at) >= before.election.votes(at)
  claim after.seats(at) >= before.seats(at)

  rivals_can_only_drop_out(before.election, after.election, at)
  split_is_monotone(before.among, after.among, at.bloc)
  split_is_monotone(before.within[at.bloc], after.within[at.bloc], at.member)
}
