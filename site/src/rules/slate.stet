// Gives a list's seats to its candidates.
import ./count { Position, shut_out_list_has_nothing }
import ./outcomes { can_end_with }
import ./quotient { Seats, Votes }
import ./tally { Candidate, Party, Tally }

part proofs/slate

pub table Standing | title: Str {
  elected          | "elected"
  awaiting         | "awaits a tie-break"
  substitute       | "substitute"
}

// A candidate's result. The row is the one that they were entered in, from 0.
pub data Placing { key row: Size, name: Text, votes: Votes, rank: Int, standing: Standing }

// A list's result. It's sure of its seats, and if it's tied it may get one more.
pub type Slate {
  pub readonly at: Position,
  pub readonly party: Party,
  pub readonly seats: Seats,
  pub readonly is_tied: Bool,
  pub readonly placings: List<Placing>,
}
  // Each candidate has one placing, in the order of entry.
  claim @placings.size == @party.candidates.size
  claim every row, placing in @placings {
    placing == placing_of(@party.candidates, row, @seats, @is_tied)
  }

// A way of breaking the ties between candidates. Of two with equal votes, the lower lot is ahead.
pub spec data Lots { drawn: List<Int> }

pub spec fn ahead_of(candidates: [Candidate], lots: Lots, row: Size) -> Int {
  require lots.drawn.size == candidates.size and row < candidates.size

  own = candidates[row].votes
  range_list(0, candidates.size).count(i => {
    candidates[i].votes > own or (candidates[i].votes == own and lots.drawn[i] < lots.drawn[row])
  })
}

// With some draw of distinct lots, the candidate is, or isn't, among the first `seats` on the list.
pub spec fn can_be_drawn(candidates: [Candidate], row: Size, seats: Int, is_seated: Bool) -> Bool {
  row < candidates.size and any lots: Lots {
    lots.drawn.size == candidates.size
      and lots.drawn.all_distinct(lot => lot)
      and (ahead_of(candidates, lots, row) < seats) == is_seated
  }
}

// Some way of breaking all the ties, between lists and between candidates, gives the candidate a
// seat, or leaves them without one. It's defined from the votes alone.
pub spec fn can_fare(tally: Tally, at: Position, row: Size, is_seated: Bool) -> Bool {
  require tally.count.election.has(at)

  any seats: Int {
    can_end_with(tally.count.election, at, seats)
      and can_be_drawn(tally.party(at).candidates, row, seats, is_seated)
  }
}

pub spec fn Slate.is_from(self, tally: Tally) -> Bool {
  tally.count.election.has(@at)
    and @party == tally.party(@at)
    and @seats == tally.count.seats(@at)
    and @is_tied == tally.count.is_tied(@at)
}

pub fn Slate.new(tally: Tally, at: Position) -> Slate {
  require tally.count.election.has(at)
  claim result.at == at and result.is_from(tally)
  claim every row, placing in result.placings {
    (placing.standing == :elected) == not can_fare(tally, at, row, false)
      and (placing.standing == :substitute) == not can_fare(tally, at, row, true)
  } by {
    outcomes_of_candidate(tally, at, row)
  }

  claim never panics
  claim terminates

  party = tally.party(at)
  (seats, is_tied) = (tally.count.seats(at), tally.count.is_tied(at))
  placings =
    List.filled_by(party.candidates.size, row => placing_of(party.candidates, row, seats, is_tied))
  Slate { at, party, seats, is_tied, placings }
}

pub fn placing_of(candidates: [Candidate], row: Size, seats: Seats, is_tied: Bool) -> Placing {
  require row < candidates.size
  claim result.name == candidates[row].name and result.votes == candidates[row].votes
  claim result.rank == 1 + candidates.count(other => other.votes > result.votes)

  own = candidates[row]

  // Tie-breaks can put the candidate anywhere from the first of these positions to the last.
  first = candidates.count(other => other.votes > own.votes) + 1
  last = candidates.count(other => other.votes >= own.votes)
  most_seats = if is_tied { seats + 1 } else { Int(seats) }
  standing: Standing = if last <= seats {
    :elected
  } else if first > most_seats {
    :substitute
  } else {
    :awaiting
  }

  Placing { row, name: own.name, votes: own.votes, rank: first, standing }
}

// Nobody on a list below the quorum is elected, or is left hoping.
pub proof fn shut_out_candidates_are_substitutes(tally: Tally, slate: Slate) {
  require slate.is_from(tally) and tally.count.election.shuts_out(slate.at.bloc)
  claim every placing in slate.placings { placing.standing == :substitute }

  shut_out_list_has_nothing(tally.count, slate.at)
}

// The order of entry never decides a standing or a rank.
pub proof fn order_decides_nothing(
  entered: [Candidate],
  reordered: [Candidate],
  row: Size,
  new_row: Size,
  seats: Seats,
  is_tied: Bool,
) {
  require is_permutation(entered, reordered)
  require row < entered.size and new_row < reordered.size
  require entered[row].votes == reordered[new_row].votes

  spec before = placing_of(entered, row, seats, is_tied)
  spec after = placing_of(reordered, new_row, seats, is_tied)
  claim before.standing == after.standing and before.rank == after.rank
}

// The most votes come first, and equal votes stay in the order of entry.
pub fn Slate.ranked(self) -> List<Placing> {
  claim is_permutation(result, @placings)
  claim every i in 1..result.size { result[i - 1].votes >= result[i].votes }

  @placings.sorted_by(placing => -Int(placing.votes))
}

pub fn Slate.elected(self) -> Int {
  // A list never has more people elected than seats that it's sure of.
  claim result <= @seats by { elected_fit(self) }

  @placings.count(placing => placing.standing == :elected)
}

// Of the seats that the list is sure of, those that it has candidates for.
pub fn Slate.filled(self) -> Int { min(Int(@seats), Int(@placings.size)) }

// A list that's entered without candidates is taken to have enough.
pub fn Slate.vacant(self) -> Int {
  if @placings.is_empty() { 0 } else { @seats - @filled() }
}

pub fn Slate.unnamed(self) -> Int {
  if @placings.is_empty() { @seats } else { 0 }
}
