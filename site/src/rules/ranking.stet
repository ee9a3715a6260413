// A round's quotients, from the highest down.
import ./count { Count, Round }
import ./quotient { Quotient, Seats, max_seats }
import ./ties

pub type Fate = won | tied | missed

// What became of the quotient that a contender has when it holds this many seats.
pub fn fate(count: Count, round: Round, contender: Size, held: Seats) -> Fate {
  require count.has(round) and contender < count.split(round).shares.size
  spec split = count.split(round)
  spec own = split.method.quotient(split.shares[contender].votes, held)
  claim (result == :won) == own.beats(split.bar)
  claim if count.election.has_votes() {
    (result == :tied)
      == (held == split.shares[contender].seats
        and (ties.is_drawn(count, round, false, contender)
          or ties.is_drawn(count, round, true, contender)))
  }

  claim never panics
  claim terminates

  seats = count.split(round).shares[contender].seats
  if held < seats { return :won }
  if held == seats and ties.involve(count, round, contender) { :tied } else { :missed }
}

// Equal quotients have the same rank.
pub data Ranked { rank: Int, contender: Size, quotient: Quotient, fate: Fate }

const runners_up = 3

// Every quotient that won a seat or ties for one, and then the runners-up.
pub fn ranked(count: Count, round: Round) -> List<Ranked> {
  split = count.split(round)
  var all = List<Ranked>()
  for contender, share in split.shares {
    if share.votes == 0 { continue }
    for held in 0..=min(share.seats + runners_up, max_seats) {
      quotient = split.method.quotient(share.votes, held)
      all.push(Ranked { rank: 1, contender, quotient, fate: fate(count, round, contender, held) })
    }
  }

  all.sort_with((a, b) => a.quotient.beats(b.quotient))
  for i in 1..all.size {
    all[i].rank = if all[i].quotient.ties(all[i - 1].quotient) { all[i - 1].rank } else { i + 1 }
  }

  last_rank = all.count(it => it.fate != :missed) + runners_up

  // Below a contender's last quotient, a rank would miss the ones past the last divisor.
  floors = split.shares.map(share => split.method.quotient(share.votes, max_seats))
  all.retain(it => it.rank <= last_rank and not floors.any(floor => floor.beats(it.quotient)))
  all
}
