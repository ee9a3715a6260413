// What an election can come to once its ties are broken. It's defined from the votes alone, and not
// from the count, so that claims can hold the count to it.
import ./count { Count, Election, Position }
import ./quotient { Method, Quotient, Total, max_seats, order_is_transitive }
import ./split { Share, Split, is_cut_at, reach }

part proofs/outcomes

// Each contender's seats in one round, with none left open.
pub spec data Allocation { won: List<Int> }

// Every seat is given out, and no quotient that missed out is above one that has a seat.
pub spec fn is_fair(method: Method, seats: Int, votes: [Total], won: [Int]) -> Bool {
  won.size == votes.size
    and won.sum() == seats
    and (every own in won { 0 <= own <= max_seats })
    and every i in 0..won.size {
      every j in 0..won.size {
        won[i] == 0
          or not method.quotient(votes[j], won[j]).beats(method.quotient(votes[i], won[i] - 1))
      }
    }
}

// Some way of breaking a round's tie leaves the contender with `own` seats.
pub spec fn can_win(method: Method, seats: Int, votes: [Total], at: Size, own: Int) -> Bool {
  opaque

  at < votes.size
    and any it: Allocation { is_fair(method, seats, votes, it.won) and it.won[at] == own }
}

// If the round had this many seats to share, the contender's would depend on a tie-break.
pub spec fn is_undecided(split: Split, seats: Int, at: Size) -> Bool {
  opaque

  votes = split.shares.map(share => share.votes)
  any one: Int {
    any other: Int {
      one != other
        and can_win(split.method, seats, votes, at, one)
        and can_win(split.method, seats, votes, at, other)
    }
  }
}

// Some way of breaking the ties of both rounds leaves the list with `own` seats.
pub spec fn can_end_with(election: Election, at: Position, own: Int) -> Bool {
  require election.has(at)

  totals = election.competing_votes()
  allies = election.blocs[at.bloc].map(votes => Total(votes))
  any shared: Int {
    can_win(election.method, election.seats, totals, at.bloc, shared)
      and can_win(election.method, shared, allies, at.member, own)
  }
}
