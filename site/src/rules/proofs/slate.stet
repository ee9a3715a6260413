part of slate

proof fn outcomes_of_candidate(tally: Tally, at: Position, row: Size) {
  require tally.count.election.has(at) and row < tally.party(at).candidates.size

  spec candidates = tally.party(at).candidates
  spec sure = tally.count.seats(at)
  spec most = sure + if tally.count.is_tied(at) { 1 } else { 0 }
  claim can_fare(tally, at, row, true) == (above(candidates, row) < most)
  claim can_fare(tally, at, row, false) == (level_or_above(candidates, row) > sure)

  outcomes_of_draw(candidates, row, sure)
  outcomes_of_draw(candidates, row, most)
}

spec fn above(candidates: [Candidate], row: Size) -> Int {
  require row < candidates.size

  candidates.count(other => other.votes > candidates[row].votes)
}

spec fn level_or_above(candidates: [Candidate], row: Size) -> Int {
  require row < candidates.size

  candidates.count(other => other.votes >= candidates[row].votes)
}

// The candidate does best with the lowest lot of all, and worst with the highest.
proof fn outcomes_of_draw(candidates: [Candidate], row: Size, seats: Int) {
  require row < candidates.size
  claim can_be_drawn(candidates, row, seats, true) == (above(candidates, row) < seats)
  claim can_be_drawn(candidates, row, seats, false) == (level_or_above(candidates, row) > seats)

  prove every lots: Lots {
    if lots.drawn.size == candidates.size {
      above(candidates, row) <= ahead_of(candidates, lots, row) < level_or_above(candidates, row)
    }
  } by {
    ahead_is_between(candidates, lots, row)
  }

  rows = range_list(0, candidates.size)
  best = Lots { drawn: rows.with_item_at(row, -1) }
  worst = Lots { drawn: rows.with_item_at(row, candidates.size) }
  ahead_is_between(candidates, best, row)
  ahead_is_between(candidates, worst, row)
}

proof fn ahead_is_between(candidates: [Candidate], lots: Lots, row: Size) {
  require row < candidates.size and lots.drawn.size == candidates.size

  spec ahead = ahead_of(candidates, lots, row)
  claim above(candidates, row) <= ahead < level_or_above(candidates, row)
  claim if every lot in lots.drawn { lot >= lots.drawn[row] } { ahead == above(candidates, row) }
  claim if every i, lot in lots.drawn { i == row or lot < lots.drawn[row] } {
    ahead == level_or_above(candidates, row) - 1
  }
}

// All who are elected have at least the votes of the last of them.
proof fn elected_fit(slate: Slate) {
  claim slate.placings.count(placing => placing.standing == :elected) <= slate.seats

  if slate.placings.filter(placing => placing.standing == :elected).min_by(placing => placing.votes)
      is some(last) {
    prove slate.placings.count(placing => placing.standing == :elected)
      <= slate.party.candidates.count(other => other.votes >= last.votes)
  }
}
