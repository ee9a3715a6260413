// Hagenbach-Bischoff as it's done on paper: most seats go at once, and the rest one by one. This
// starts again from the votes, and doesn't look at the seats that the count has awarded.
import ./quotient { Method, Total }
import ./ranking { Fate }
import ./split { Split }
import ./table_steps { Cell, Step, numbers }

// The next whole number above the votes divided by one more than the seats.
pub fn distribution_number(split: Split) -> Int { split.total_votes() / (split.seats + 1) + 1 }

// `may_gain_seat` is for an alliance that ties for one more seat, which its lists may tie for in
// turn.
pub fn steps(split: Split, may_gain_seat: Bool = false) -> List<Step> {
  votes = split.shares.map(share => share.votes)
  var held = votes.map(own => own / distribution_number(split))
  var all: List<Step> = [
    numbers("Votes", votes.map(own => Int(own))),
    numbers("First distribution", held),
  ]

  while held.sum() < split.seats {
    given = held.sum()
    cells = award_highest(votes, edit held, split.seats - given)
    is_stuck = held.sum() == given
    last = if is_stuck { Int(split.seats) } else { held.sum() }
    label = if last == given + 1 { "Seat {last}" } else { "Seats {given + 1}–{last}" }
    all.push(Step { label, cells })
    if is_stuck { break }
  }

  if may_gain_seat and held.sum() == split.seats {
    var if_won = copy held
    cells = award_highest(votes, edit if_won, 1)
    if if_won == held {
      all.push(Step { label: "Seat {split.seats + 1}, if won", cells })
    }
  }

  all.push(numbers("Seats awarded", held))
  all
}

fn award_highest(votes: [Total], edit held: List<Int>, seats_left: Int) -> List<Cell> {
  next = List.filled_by(votes.size, at => Method.hagenbach_bischoff.quotient(votes[at], held[at]))
  is_highest = next.map(own => not next.any(other => other.beats(own)))
  fate_of_highest: Fate = if is_highest.count(it => it) > seats_left { :tied } else { :won }

  var cells = List<Cell>()
  for at, own in next {
    fate: Fate = if is_highest[at] { fate_of_highest } else { :missed }
    if fate == :won { held[at] += 1 }
    cells.push(:quotient(own, fate))
  }

  cells
}
