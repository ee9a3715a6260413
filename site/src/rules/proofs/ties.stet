part of ties

proof fn who_is_drawn(count: Count, round: Round) {
  require count.has(round) and count.election.has_votes()

  spec split = count.split(round)
  claim every at in 0..split.shares.size {
    is_drawn(count, round, false, at) == (split.is_next_in_line(at) and split.open > 0)
  }

  claim every at in 0..split.shares.size {
    is_drawn(count, round, true, at) == (split.is_next_in_line(at) and has_follow_up(count, round))
  }

  claim split.open == 0 or split.leaders() > split.open

  if round is :within(bloc) {
    seats_need_votes(count, bloc)
    bloc_has_room(count, bloc)
    who_is_undecided(count.among, count.among.seats)
    if count.among.is_tied(bloc) { who_is_undecided(split, split.seats + 1) }
  }

  who_is_undecided(split, split.seats)
}
