// Turns a sheet into a count, and keeps the names and colors that go with its numbers.
import ./count { Bloc, Count, Election, Position, total }
import ./figures { read_seats, read_votes }
import ./obstacle { Obstacle }
import ./outcomes { can_end_with }
import ./quorum { read_quorum }
import ./quotient { Votes, max_lists, max_votes }
import ./sheet { Alliance, Color, Entry, Sheet, max_candidates }

part proofs/tally

pub data Candidate { name: Text, votes: Votes }
pub type Candidates = List<Candidate> where it.size <= max_candidates

// A party's list. Its number is its row on the sheet, from 1.
pub data Party {
  key number: Int,
  name: Text,
  color: Color,
  votes: Votes,
  alliance: Alliance?,
  // They're in the order of entry. A list with no candidates has no additional votes either.
  candidates: Candidates,
  additional_votes: Votes,
}

pub type Tally {
  pub readonly blocs: List<List<Party>>,
  pub readonly count: Count,
  // Whether all the votes that count are entered. The count takes a blank as 0.
  pub readonly is_finished: Bool,
}
  claim @count.election.has_votes() and @count.election.seats > 0
  // Each position in the count has a party, and holds that party's votes.
  claim @blocs.size == @count.election.blocs.size and @blocs.size <= max_lists
  claim every i, members in @blocs {
    members.size > 0
      and members.size == @count.election.blocs[i].size
      and every j, party in members { party.votes == @count.election.blocs[i][j] }
  }
  claim has_no_repeats(@blocs) and follows_alliances(@blocs)

pub type Reading = counted(Tally) | stopped(Obstacle)

// The figures that a list is counted with, as they were typed.
pub spec fn counted_figures(entry: Entry) -> List<Text> {
  if entry.candidates.is_empty() { return [entry.votes] }
  entry.candidates.map(candidate => candidate.votes) + [entry.additional_votes]
}

// The sum of those figures, if they can all be read and it's within the limit.
pub spec fn party_votes(entry: Entry) -> Int? {
  if any text in counted_figures(entry) { read_votes(text) is none } { return none }
  sum = counted_figures(entry).sum(text => read_votes(text) else 0)
  if sum <= max_votes { sum } else { none }
}

pub spec fn all_votes(sheet: Sheet) -> Int { sheet.entries.sum(entry => party_votes(entry) else 0) }

// The list's votes, with those of every other list that has its letter.
pub spec fn joint_votes(sheet: Sheet, entry: Entry) -> Int {
  if entry.alliance is none { return party_votes(entry) else 0 }
  sheet.entries.sum(other => if other.alliance == entry.alliance {
    party_votes(other) else 0
  } else {
    0
  })
}

// The quorum is in tenths of a percent.
pub spec fn misses_quorum(sheet: Sheet, entry: Entry) -> Bool {
  opaque

  1000 * joint_votes(sheet, entry) < (read_quorum(sheet.quorum) else 0) * all_votes(sheet)
}

// A list is shut out exactly when its votes, with its allies', are below the sheet's quorum.
pub spec fn applies_quorum(sheet: Sheet, blocs: [List<Party>], election: Election) -> Bool {
  election.blocs.size == blocs.size
    and election.total_votes() == all_votes(sheet)
    and every i, members in blocs {
      every party in members {
        1 <= party.number <= sheet.entries.size
          and election.shuts_out(i) == misses_quorum(sheet, sheet.entries[party.number - 1])
      }
    }
}

// The party has just the entry's candidates, and is counted with their votes and the additional.
pub spec fn has_candidates_of(entry: Entry, party: Party) -> Bool {
  party.candidates.size == entry.candidates.size
    and (every row, typed in entry.candidates {
      party.candidates[row].name == typed.name_in(row)
        and read_votes(typed.votes) == party.candidates[row].votes
    })
    and if not entry.candidates.is_empty() {
      read_votes(entry.additional_votes) == party.additional_votes
        and party.votes == party.candidates.sum(it => it.votes) + party.additional_votes
    }
}

// The party has what was entered in the row that its number gives.
pub spec fn is_entered(sheet: Sheet, party: Party) -> Bool {
  if not 1 <= party.number <= sheet.entries.size { return false }
  entry = sheet.entries[party.number - 1]
  party.name == sheet.name_of(party.number - 1)
    and party_votes(entry) == party.votes
    and has_candidates_of(entry, party)
    and party.color == entry.color
    and party.alliance == entry.alliance
}

pub spec fn has_every_row(blocs: [List<Party>], rows: Int) -> Bool {
  every row in 0..rows {
    any members in blocs {
      any party in members { party.number == row + 1 }
    }
  }
}

pub spec fn has_no_repeats(blocs: [List<Party>]) -> Bool {
  every i, ours in blocs {
    every j, theirs in blocs {
      every k, one in ours {
        every m, other in theirs {
          if one.number == other.number { i == j and k == m }
        }
      }
    }
  }
}

// Two lists share a bloc just if they were given the same letter.
pub spec fn follows_alliances(blocs: [List<Party>]) -> Bool {
  every i, ours in blocs {
    every j, theirs in blocs {
      every one in ours {
        every other in theirs {
          (i == j)
            == (one.number == other.number
              or (one.alliance is not none and one.alliance == other.alliance))
        }
      }
    }
  }
}

pub fn read_sheet(sheet: Sheet) -> Reading {
  // The result is withheld just if a figure can't be read, a sum is too large, nobody has a vote or
  // nobody reaches the quorum.
  claim (result is :counted(_))
    == (not sheet.seats.is_blank()
      and read_seats(sheet.seats) is not none
      and read_quorum(sheet.quorum) is not none
      and (every entry in sheet.entries { party_votes(entry) is not none })
      and (any entry in sheet.entries { party_votes(entry) != 0 })
      and any entry in sheet.entries { not misses_quorum(sheet, entry) })
  claim if result is :counted(tally) {
    tally.count.election.method == sheet.method
      and read_seats(sheet.seats) == tally.count.election.seats
      and read_quorum(sheet.quorum) == tally.count.election.quorum
      and (every members in tally.blocs {
        every party in members { is_entered(sheet, party) }
      })
      and has_every_row(tally.blocs, sheet.entries.size)
      and applies_quorum(sheet, tally.blocs, tally.count.election)
      and tally.is_finished == every entry in sheet.entries {
        every text in counted_figures(entry) { not text.is_blank() }
      }
  }

  claim never panics
  claim terminates

  var parties = List<Party>()
  for row, entry in sheet.entries {
    invariant parties.size == row
    invariant every i, party in parties { party.number == i + 1 and is_entered(sheet, party) }

    party = read_party(entry, row) catch obstacle { return :stopped(obstacle) }
    parties.push(party)
  }

  quorum = read_quorum(sheet.quorum) else return :stopped(:bad_quorum)
  if sheet.seats.is_blank() { return :stopped(:no_seats) }
  seats = read_seats(sheet.seats) else return :stopped(:bad_seats)
  if parties.all(party => party.votes == 0) { return :stopped(:no_votes) }

  blocs = form_blocs(parties)
  votes = blocs.map(members => Bloc(members.map(party => party.votes)))
  election = Election { method: sheet.method, seats, quorum, blocs: votes }
  proof quorum_is_the_sheets(sheet, parties, blocs, election)
  if election.competing_votes().all(own => own == 0) {
    return :stopped(:all_below_quorum(quorum, election.total_votes()))
  }

  :counted(Tally {
    blocs,
    count: Count(election),
    is_finished: not sheet.entries.any(entry => entry.has_blank()),
  })
}

pub fn read_party(entry: Entry, row: Size) -> Party {
  claim succeeds == (party_votes(entry) is not none)
  claim if succeeds {
    party_votes(entry) == result.votes and has_candidates_of(entry, result)
  }

  name = entry.name_in(row)
  var candidates = List<Candidate>(), additional_votes: Votes = 0
  for at, typed in entry.candidates {
    invariant candidates.size == at
    invariant every i, candidate in candidates {
      candidate.name == entry.candidates[i].name_in(i)
        and read_votes(entry.candidates[i].votes) == candidate.votes
    }

    invariant candidates.sum(it => it.votes)
      == entry.candidates[..at].sum(it => read_votes(it.votes) else 0)

    own = read_votes(typed.votes) else fail Obstacle.bad_candidate_votes(name, typed.name_in(at))
    candidates.push(Candidate { name: typed.name_in(at), votes: own })
  }

  votes = if candidates.is_empty() {
    read_votes(entry.votes) else fail Obstacle.bad_votes(name)
  } else {
    additional_votes =
      read_votes(entry.additional_votes) else fail Obstacle.bad_additional_votes(name)
    sum = candidates.sum(candidate => Int(candidate.votes)) + additional_votes
    Votes.of(sum) else fail Obstacle.too_many_votes(name)
  }

  Party {
    number: row + 1,
    name,
    color: entry.color,
    votes,
    alliance: entry.alliance,
    candidates,
    additional_votes,
  }
}

fn form_blocs(parties: [Party]) -> List<List<Party>> {
  proved require every i, party in parties { party.number == i + 1 }
  claim is_made_of(result, parties)
    and has_every_row(result, parties.size)
    and has_no_repeats(result)
    and follows_alliances(result)
  claim has_joint_votes(result, parties)

  var blocs = List<List<Party>>()
  for row, party in parties {
    invariant is_made_of(blocs, parties[..row])
    invariant has_every_row(blocs, row) and has_no_repeats(blocs)
    invariant follows_alliances(blocs)
    invariant has_joint_votes(blocs, parties[..row])

    joined = blocs.find_where(members => members[0].alliance == party.alliance)
    if party.alliance is not none and joined is some(at) {
      blocs[at].push(party)
    } else {
      prove party.alliance is none
        or every earlier in parties[..row] { earlier.alliance != party.alliance }
      prove party.alliance is none or allied_votes(parties[..row], party.alliance) == 0
      blocs.push([party])
    }
  }

  blocs
}

spec fn is_made_of(blocs: [List<Party>], parties: [Party]) -> Bool {
  blocs.size <= parties.size and every members in blocs {
    0 < members.size <= parties.size and every party in members {
      1 <= party.number <= parties.size and party == parties[party.number - 1]
    }
  }
}

pub fn Tally.party(self, at: Position) -> read Party { @blocs[at.bloc][at.member] }

pub fn Tally.positions(self) -> List<Position> { @count.election.positions() }

pub fn Tally.has_candidates(self) -> Bool {
  @blocs.any(members => members.any(party => not party.candidates.is_empty()))
}

pub fn Tally.seats_text(self, at: Position) -> Text {
  require @count.election.has(at)
  spec sure = @count.seats(at)
  claim result
    == if can_end_with(@count.election, at, sure + 1) { "{sure} or {sure + 1}" } else { "{sure}" }
  claim never panics
  claim terminates

  seats = @count.seats(at)
  if @count.is_tied(at) { "{seats} or {seats + 1}" } else { "{seats}" }
}

pub fn Tally.total_votes(self) -> Int {
  claim result == @count.election.blocs.sum(bloc => total(bloc)) and result > 0
  claim never panics

  @count.election.total_votes()
}
