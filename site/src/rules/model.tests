// A slow and plain count, which shares no code with the real one. It hands out one seat at a time,
// and follows every way in which each tie could be broken.
import ./count { Bloc, Election, Position }
import ./quotient { Method, Votes }
import ./sheet { Alliance, CandidateEntry, Entry, Sheet }

// Small numbers make ties common.
type FewVotes = Int where 0 <= it <= 12
type SmallBloc = List<FewVotes> where 1 <= it.size <= 3
type SmallBlocs = List<SmallBloc> where 1 <= it.size <= 3
type FewSeats = Int where 1 <= it <= 6

// These are shares that a few votes often come to exactly.
pub table SmallQuorum | tenths: Int | typed: Str {
  fifth               | 200         | "20"
  eighth              | 125         | "12,5"
  tenth               | 100         | "10.0"
  twentieth           | 50          | "5"
}

// It can be held with or without its quorum. A quorum needs more lists before it shuts out several,
// or all of them, so `more_blocs` stand only when there is one.
pub data SmallElection {
  method: Method,
  seats: FewSeats,
  blocs: SmallBlocs,
  quorum: SmallQuorum,
  more_blocs: SmallBlocs,
}

pub fn SmallElection.election(self, has_quorum: Bool = false) -> Election {
  standing = if has_quorum { @blocs + @more_blocs } else { @blocs.list() }
  blocs = standing.map(bloc => Bloc(bloc.map(votes => Votes(votes))))
  quorum = if has_quorum { @quorum.tenths } else { 0 }
  Election { method: @method, seats: @seats, quorum, blocs }
}

// Whether any list has a vote when it's held without its quorum.
pub fn SmallElection.has_votes(self) -> Bool { @blocs.any(bloc => bloc.any(votes => votes > 0)) }

// The blocs that have some votes, and at least the quorum's share of all of them.
pub fn admitted(election: Election) -> List<Int> {
  totals = election.blocs.map(bloc => bloc.sum(votes => Int(votes)))
  var found = List<Int>()
  for at, votes in totals {
    if votes > 0 and votes * 1000 / totals.sum() >= election.quorum { found.push(at) }
  }

  found
}

// The fewest and the most seats that a list can end up with. Those that miss the quorum are left
// out, as the counters used to do by hand.
pub fn seat_range(election: Election, at: Position) -> (Int, Int) {
  standing = admitted(election)
  place = standing.find(at.bloc) else return (0, 0)
  totals = standing.map(bloc => election.blocs[bloc].sum(votes => Int(votes)))
  allies = election.blocs[at.bloc].map(votes => Int(votes))
  var fewest = Int(election.seats), most = 0
  for among in outcomes(election.method, election.seats, totals) {
    for within in outcomes(election.method, among[place], allies) {
      fewest = min(fewest, within[at.member])
      most = max(most, within[at.member])
    }
  }

  (fewest, most)
}

// The contenders of one round whose seats depend on how its ties are broken.
pub fn undecided(method: Method, seats: Int, votes: [Int]) -> List<Size> {
  var found = List<Size>()
  all = outcomes(method, seats, votes)
  for at in 0..votes.size {
    var seen = Set<Int>()
    for won in all { seen.add(won[at]) }
    if seen.size > 1 { found.push(at) }
  }

  found
}

// The seats that each contender of one round has, however its ties are broken.
pub fn sure_seats(method: Method, seats: Int, votes: [Int]) -> List<Int> {
  var fewest = List.filled(votes.size, seats)
  for won in outcomes(method, seats, votes) {
    for at, own in won { fewest[at] = min(fewest[at], own) }
  }

  fewest
}

fn outcomes(method: Method, seats: Int, votes: [Int]) -> Set<List<Int>> {
  if seats == 0 { return Set.of([List.filled(votes.size, 0)]) }
  var found = Set<List<Int>>()
  for held in outcomes(method, seats - 1, votes) {
    scores = List.filled_by(votes.size, i => score(method, votes[i], held[i]))
    for i, own in scores {
      if own != scores.max() { continue }
      var next = copy held
      next[i] += 1
      found.add(next)
    }
  }

  found
}

// Every divisor that six seats can need goes into this, so the scores are exact.
const scale = 138_600

fn score(method: Method, votes: Int, held: Int) -> Int {
  if method == :hagenbach_bischoff { return votes * scale / (held + 1) }
  if method == :modified_sainte_lague and held == 0 { return votes * scale * 5 / 7 }
  votes * scale / (2 * held + 1)
}

// These few amounts make equal votes common, and leads of 6 and 7 too.
table Amount | votes: Int {
  zero       | 0
  one        | 1
  six        | 6
  seven      | 7
  twelve     | 12
}

type FewCandidates = List<Amount> where it.size <= 4
type FewAlliances = Int where 0 <= it <= 1

// `others` is the additional votes, or all the votes of a list without candidates.
data SmallList { candidates: FewCandidates, others: Amount, alliance: FewAlliances? }
type SmallLists = List<SmallList> where 1 <= it.size <= 4

// Four lists can't all miss the quorum.
pub data SmallSheet { method: Method, seats: FewSeats, quorum: SmallQuorum?, lists: SmallLists }

fn SmallList.total(self) -> Int { @candidates.sum(it => it.votes) + @others.votes }

pub fn SmallSheet.has_votes(self) -> Bool { @lists.any(list => list.total() > 0) }

pub fn SmallSheet.candidate_votes(self, row: Int) -> List<Int> {
  @lists[row].candidates.map(it => it.votes)
}

// The lists are L0, L1 and so on, and the second candidate of L0 is C01.
pub fn SmallSheet.sheet(self) -> Sheet {
  var entries = List<Entry>()
  for row, list in @lists {
    votes = @candidate_votes(row)
    entries.push(Entry {
      name: "L{row}",
      votes: "{list.others.votes}",
      alliance: list.alliance.map(it => Alliance(it)),
      color: 0,
      candidates: List.filled_by(votes.size, at => CandidateEntry {
        name: "C{row}{at}",
        votes: "{votes[at]}",
      }),
      additional_votes: "{list.others.votes}",
    })
  }

  Sheet { seats: "{@seats}", method: @method, quorum: @quorum?.typed else "", entries }
}

// The fewest and the most seats that the list in this row can end up with.
pub fn SmallSheet.seat_range(self, row: Int) -> (Int, Int) {
  var blocs = List.filled(2 + @lists.size, Bloc([])), at = Position { bloc: 0, member: 0 }
  for i, list in @lists {
    bloc = list.alliance.map(it => Int(it)) else (2 + i)
    if i == row { at = Position { bloc, member: blocs[bloc].size } }
    blocs[bloc].push(list.total())
  }

  seat_range(Election { method: @method, seats: @seats, quorum: @quorum?.tenths else 0, blocs }, at)
}

// Each set of candidates that can be left once the seats have gone, one at a time, to any of those
// with the most votes.
fn left_over(votes: [Int], seats: Int) -> List<List<Int>> {
  if seats == 0 { return [List.filled_by(votes.size, at => Int(at))] }
  var found = List<List<Int>>()
  for waiting in left_over(votes, seats - 1) {
    if waiting.is_empty() { found.push([]) }
    for next in waiting {
      if waiting.all(other => votes[other] <= votes[next]) {
        found.push(waiting.filter(it => it != next))
      }
    }
  }

  found
}

pub fn plain_standings(small: SmallSheet, row: Int) -> List<Text> {
  (fewest, most) = small.seat_range(row)
  votes = small.candidate_votes(row)
  var ways = List<List<Int>>()
  for seats in fewest..=most { ways.append(left_over(votes, seats)) }
  List<Text>.filled_by(votes.size, at => {
    misses = ways.count(left => left.has(at))
    if misses == 0 {
      "elected"
    } else if misses == ways.size {
      "substitute"
    } else {
      "awaits a tie-break"
    }
  })
}
