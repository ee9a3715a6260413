// The tie-breaks that a count needs, or may come to need.
import ./count { Count, Round }
import ./outcomes { bloc_has_room, is_undecided, seats_need_votes, who_is_undecided }

part proofs/ties

// A follow-up is a tie within an alliance that arises if the alliance wins its own tie-break.
pub data Tie { round: Round, contenders: List<Size>, seats: Int, is_follow_up: Bool }

// Whether the contender's seats depend on a tie-break, in its round as it stands or in a follow-up.
pub spec fn is_drawn(count: Count, round: Round, is_follow_up: Bool, at: Size) -> Bool {
  require count.has(round)

  split = count.split(round)
  if not is_follow_up { return is_undecided(split, split.seats, at) }
  round is :within(bloc)
    and is_undecided(count.among, count.among.seats, bloc)
    and is_undecided(split, split.seats + 1, at)
}

// The tie names each of those who are drawn once, and nobody else, and they outnumber its seats.
pub spec fn is_exact(count: Count, tie: Tie) -> Bool {
  if not count.has(tie.round) { return false }
  split = count.split(tie.round)
  tie.seats == split.open + (if tie.is_follow_up { 1 } else { 0 })
    and 0 < tie.seats < tie.contenders.size
    and (every at in tie.contenders { at < split.shares.size and split.is_next_in_line(at) })
    and (every i in 1..tie.contenders.size { tie.contenders[i - 1] < tie.contenders[i] })
    and every at in 0..split.shares.size {
      tie.contenders.has(at) == is_drawn(count, tie.round, tie.is_follow_up, at)
    }
}

// If anybody is drawn in this round, that tie is among those found.
pub spec fn covers(found: [Tie], count: Count, round: Round) -> Bool {
  require count.has(round)

  every at in 0..count.split(round).shares.size {
    every is_follow_up: Bool {
      if is_drawn(count, round, is_follow_up, at) {
        any tie in found { tie.round == round and tie.is_follow_up == is_follow_up }
      }
    }
  }
}

// The tie among the blocs comes first, since the others may depend on it.
pub fn all(count: Count) -> List<Tie> {
  proved require count.election.has_votes()
  claim every tie in result { is_exact(count, tie) }
  claim covers(result, count, :among)
  claim every bloc in 0..count.within.size { covers(result, count, :within(bloc)) }
  claim never panics
  claim terminates

  var found = in_round(count, :among)
  for bloc in 0..count.within.size {
    invariant every done in 0..bloc { covers(found, count, :within(done)) }

    found.append(in_round(count, :within(bloc)))
  }

  found
}

// Whether the contender takes part in one of its round's ties.
pub fn involve(count: Count, round: Round, contender: Size) -> Bool {
  require count.has(round) and contender < count.split(round).shares.size
  claim if count.election.has_votes() {
    result == (is_drawn(count, round, false, contender) or is_drawn(count, round, true, contender))
  } by {
    who_is_drawn(count, round)
  }

  split = count.split(round)
  split.is_next_in_line(contender) and (split.open > 0 or has_follow_up(count, round))
}

fn in_round(count: Count, round: Round) -> List<Tie> {
  proved require count.has(round) and count.election.has_votes()
  claim every tie in result { is_exact(count, tie) }
  claim covers(result, count, round)

  proof who_is_drawn(count, round)
  split = count.split(round)
  var contenders = List<Size>()
  for at in 0..split.shares.size {
    invariant contenders.size
      == split.shares[..at].count(share => share.next(split.method).ties(split.bar))
    invariant every own in contenders { own < at and split.is_next_in_line(own) }
    invariant every own in 0..at { contenders.has(own) == split.is_next_in_line(own) }
    invariant every i in 1..contenders.size { contenders[i - 1] < contenders[i] }

    if split.is_next_in_line(at) { contenders.push(at) }
  }

  var found = List<Tie>()
  if split.open > 0 {
    found.push(Tie { round, contenders, seats: split.open, is_follow_up: false })
  }

  if has_follow_up(count, round) {
    found.push(Tie { round, contenders, seats: split.open + 1, is_follow_up: true })
  }

  found
}

fn has_follow_up(count: Count, round: Round) -> Bool {
  split = count.split(round)
  count.may_gain_seat(round) and split.leaders() > split.open + 1
}
