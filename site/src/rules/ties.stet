// The tie-breaks that a count needs, or may come to need.
import ./count { Count, Round }

// A follow-up is a tie within an alliance that arises if the alliance wins its own tie-break.
pub data Tie { round: Round, contenders: List<Size>, seats: Int, is_follow_up: Bool }

// The tie among the blocs comes first, since the others may depend on it.
pub fn all(count: Count) -> List<Tie> {
  var found = in_round(count, :among)
  for bloc in 0..count.within.size { found.append(in_round(count, :within(bloc))) }
  found
}

// Whether the contender takes part in one of its round's ties.
pub fn involve(count: Count, round: Round, contender: Size) -> Bool {
  split = count.split(round)
  split.is_next_in_line(contender) and (split.open > 0 or has_follow_up(count, round))
}

fn in_round(count: Count, round: Round) -> List<Tie> {
  split = count.split(round)
  var contenders = List<Size>()
  for at in 0..split.shares.size {
    if split.is_next_in_line(at) { contenders.push(at) }
  }

  var found = List<Tie>()
  if split.open > 0 {
    found.push(Tie { round, contenders, seats: split.open, is_follow_up: false })
  }

  if has_follow_up(count, round) {
    found.push(Tie { round, contenders, seats: split.open + 1, is_follow_up: true })
  }

  found
}

fn has_follow_up(count: Count, round: Round) -> Bool {
  split = count.split(round)
  count.may_gain_seat(round) and split.leaders() > split.open + 1
}
