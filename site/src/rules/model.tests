// A slow and plain count, which shares no code with the real one. It hands out one seat at a time,
// and follows every way in which each tie could be broken.
import ./count { Bloc, Election, Position }
import ./quotient { Method, Votes }

// Small numbers make ties common.
type FewVotes = Int where 0 <= it <= 12
type SmallBloc = List<FewVotes> where 1 <= it.size <= 3
type SmallBlocs = List<SmallBloc> where 1 <= it.size <= 3
type FewSeats = Int where 1 <= it <= 6

pub data SmallElection { method: Method, seats: FewSeats, blocs: SmallBlocs }

pub fn SmallElection.election(self) -> Election {
  blocs = @blocs.map(bloc => Bloc(bloc.map(votes => Votes(votes))))
  Election { method: @method, seats: @seats, blocs }
}

pub fn SmallElection.has_votes(self) -> Bool { @blocs.any(bloc => bloc.any(votes => votes > 0)) }

// The fewest and the most seats that a list can end up with.
pub fn seat_range(election: Election, at: Position) -> (Int, Int) {
  totals = election.blocs.map(bloc => bloc.sum(votes => Int(votes)))
  allies = election.blocs[at.bloc].map(votes => Int(votes))
  var fewest = Int(election.seats), most = 0
  for among in outcomes(election.method, election.seats, totals) {
    for within in outcomes(election.method, among[at.bloc], allies) {
      fewest = min(fewest, within[at.member])
      most = max(most, within[at.member])
    }
  }

  (fewest, most)
}

// The contenders of one round whose seats depend on how its ties are broken.
pub fn undecided(method: Method, seats: Int, votes: [Int]) -> List<Size> {
  var found = List<Size>()
  all = outcomes(method, seats, votes)
  for at in 0..votes.size {
    var seen = Set<Int>()
    for won in all { seen.add(won[at]) }
    if seen.size > 1 { found.push(at) }
  }

  found
}

// The seats that each contender of one round has, however its ties are broken.
pub fn sure_seats(method: Method, seats: Int, votes: [Int]) -> List<Int> {
  var fewest = List.filled(votes.size, seats)
  for won in outcomes(method, seats, votes) {
    for at, own in won { fewest[at] = min(fewest[at], own) }
  }

  fewest
}

fn outcomes(method: Method, seats: Int, votes: [Int]) -> Set<List<Int>> {
  if seats == 0 { return Set.of([List.filled(votes.size, 0)]) }
  var found = Set<List<Int>>()
  for held in outcomes(method, seats - 1, votes) {
    scores = List.filled_by(votes.size, i => score(method, votes[i], held[i]))
    for i, own in scores {
      if own != scores.max() { continue }
      var next = copy held
      next[i] += 1
      found.add(next)
    }
  }

  found
}

// Every divisor that six seats can need goes into this, so the scores are exact.
const scale = 138_600

fn score(method: Method, votes: Int, held: Int) -> Int {
  if method == :hagenbach_bischoff { return votes * scale / (held + 1) }
  if method == :modified_sainte_lague and held == 0 { return votes * scale * 5 / 7 }
  votes * scale / (2 * held + 1)
}
