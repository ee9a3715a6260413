// The whole count: seats go first to alliances, and then to the lists within each.
import ./outcomes { can_end_with, outcomes_of_list }
import ./quorum { AllVotes, Quorum, reaches }
import ./quotient { Method, Seats, Total, Votes, max_lists }
import ./split { Split }

// The votes of each list in an alliance. A list that stands alone is a bloc of one.
pub type Bloc = List<Votes> where it.size <= max_lists

pub type Blocs = List<Bloc> where it.size <= max_lists

pub data Election { method: Method, seats: Seats, quorum: Quorum = 0, blocs: Blocs }

// Where a list is in an Election.
pub data Position { bloc: Size, member: Size }

pub fn Election.has(self, at: Position) -> Bool {
  at.bloc < @blocs.size and at.member < @blocs[at.bloc].size
}

pub fn Election.votes(self, at: Position) -> Votes {
  require @has(at)

  @blocs[at.bloc][at.member]
}

// The votes of every list, including those that miss the quorum.
pub fn Election.total_votes(self) -> AllVotes {
  claim result == @blocs.sum(bloc => total(bloc))

  @blocs.sum(bloc => Int(total(bloc)))
}

// Whether the bloc's lists, together, miss the quorum.
pub fn Election.shuts_out(self, bloc: Size) -> Bool {
  require bloc < @blocs.size
  claim result == (1000 * total(@blocs[bloc]) < @quorum * @blocs.sum(other => total(other)))

  not reaches(@quorum, total(@blocs[bloc]), @total_votes())
}

// The votes with which each bloc competes for seats. One that's shut out keeps its place, with
// none.
pub fn Election.competing_votes(self) -> List<Total> {
  claim result.size == @blocs.size
  claim every i, bloc in @blocs {
    result[i] == if @shuts_out(i) { 0 } else { total(bloc) }
  }

  all = @total_votes()
  @blocs.map(total).map(votes => if reaches(@quorum, votes, all) { votes } else { Total(0) })
}

// Some bloc has votes to compete with.
pub spec fn Election.has_votes(self) -> Bool {
  any i, bloc in @blocs { total(bloc) > 0 and not @shuts_out(i) }
}

pub fn Election.positions(self) -> List<Position> {
  claim every at: Position {
    result.count_of(at) == if @has(at) { 1 } else { 0 }
  }

  claim never panics
  claim terminates

  var all = List<Position>()
  for bloc, members in @blocs {
    for member in 0..members.size {
      invariant every at: Position {
        all.count_of(at)
          == if @has(at) and (at.bloc < bloc or (at.bloc == bloc and at.member < member)) {
            1
          } else {
            0
          }
      }

      all.push(Position { bloc, member })
    }
  }

  all
}

pub fn total(bloc: Bloc) -> Total {
  claim result == bloc.sum(votes => votes)

  bloc.sum(votes => Int(votes))
}

pub type Count {
  pub readonly election: Election,
  pub readonly among: Split,
  pub readonly within: List<Split>,
}
  claim @among.method == @election.method and @among.seats == @election.seats
  claim @among.shares.size == @election.blocs.size and @within.size == @election.blocs.size
  // Each bloc that reaches the quorum competes with all its votes, and its lists then share just
  // the seats that it won.
  claim every i, bloc in @election.blocs {
    @among.shares[i].votes == (if @election.shuts_out(i) { 0 } else { total(bloc) })
      and is_split_of(@within[i], @election.method, @among.shares[i].seats, bloc)
  }

pub spec fn is_split_of(split: Split, method: Method, seats: Seats, bloc: Bloc) -> Bool {
  split.method == method
    and split.seats == seats
    and split.shares.size == bloc.size
    and every i in 0..bloc.size { split.shares[i].votes == bloc[i] }
}

pub fn Count.new(take election: Election) -> Count {
  claim result.election == election
  claim never panics
  claim terminates

  among = Split(election.method, election.seats, election.competing_votes())
  var within = List<Split>()
  for i, bloc in election.blocs {
    within.push(Split(election.method, among.shares[i].seats, bloc.map(votes => Total(votes))))
  }

  Count { election, among, within }
}

// Seats are shared once among the blocs, and once within each.
pub type Round = among | within(bloc: Size)

pub fn Count.has(self, round: Round) -> Bool {
  match round {
    :among => true
    :within(bloc) => bloc < @within.size
  }
}

pub fn Count.split(self, round: Round) -> read Split {
  require @has(round)
  claim result == if round is :within(bloc) { @within[bloc] } else { @among }

  match round {
    :among => @among
    :within(bloc) => @within[bloc]
  }
}

// Whether the round is within a bloc that ties for one more seat.
pub fn Count.may_gain_seat(self, round: Round) -> Bool {
  round is :within(bloc) and @among.is_tied(bloc)
}

// The most seats that the round may have to share.
pub fn Count.most_seats(self, round: Round) -> Int {
  @split(round).seats + if @may_gain_seat(round) { 1 } else { 0 }
}

// The seats that a list has whatever a tie-break decides.
pub fn Count.seats(self, at: Position) -> Seats {
  require @election.has(at)

  @within[at.bloc].shares[at.member].seats
}

// Whether a tie-break could give the list one more seat. That may be a tie with one of its allies,
// or its bloc's tie for a seat that this list is next in line for.
pub fn Count.is_tied(self, at: Position) -> Bool {
  require @election.has(at)

  // "2 or 3" means that tie-breaks can give just those seats, and "2" that they all give 2.
  claim if @election.has_votes() {
    every own: Int {
      can_end_with(@election, at, own) == (own == @seats(at) or (result and own == @seats(at) + 1))
    }
  } by {
    outcomes_of_list(self, at)
  }

  inner = @within[at.bloc]
  inner.is_next_in_line(at.member) and (inner.open > 0 or @among.is_tied(at.bloc))
}

// A list that's shut out has no seat, and no tie-break can give it one.
pub proof fn shut_out_list_has_nothing(count: Count, at: Position) {
  require count.election.has(at)
    and count.election.has_votes()
    and count.election.shuts_out(at.bloc)
  claim count.seats(at) == 0 and not count.is_tied(at)
  claim not count.among.is_next_in_line(at.bloc) and count.within[at.bloc].open == 0
}

// With no quorum, every bloc competes with all its votes.
pub proof fn no_quorum_changes_nothing(election: Election) {
  require election.quorum == 0
  claim every i in 0..election.blocs.size { not election.shuts_out(i) }
  claim election.competing_votes() == election.blocs.map(total)
}

pub fn Count.awarded(self) -> Int {
  claim result == @within.sum(inner => inner.shares.sum(share => share.seats))
  claim never panics
  claim terminates

  @within.sum(inner => inner.shares.sum(share => Int(share.seats)))
}

// The seats that await a tie-break, whether it's among the blocs or within one.
pub fn Count.open(self) -> Int {
  claim @awarded() + result == @election.seats
  claim never panics
  claim terminates

  @among.open + @within.sum(inner => Int(inner.open))
}
