// Turns a sheet into a count, and keeps the names and colors that go with its numbers.
import unicode
import ./count { Bloc, Count, Election, Position, total }
import ./figures
import ./outcomes { can_end_with }
import ./quotient { Seats, Votes, max_lists, max_seats, max_votes }
import ./sheet { Alliance, Color, Entry, Sheet, alliance_name }

// A party's list. Its number is its row on the sheet, from 1.
pub data Party { key number: Int, name: Text, color: Color, votes: Votes, alliance: Alliance? }

pub type Tally {
  pub readonly blocs: List<List<Party>>,
  pub readonly count: Count,
  // Whether every list's votes are entered. The count takes a blank as 0.
  pub readonly is_finished: Bool,
}
  claim @count.election.has_votes() and @count.election.seats > 0
  // Each position in the count has a party, and holds that party's votes.
  claim @blocs.size == @count.election.blocs.size and @blocs.size <= max_lists
  claim every i, members in @blocs {
    members.size > 0
      and members.size == @count.election.blocs[i].size
      and every j, party in members { party.votes == @count.election.blocs[i][j] }
  }
  claim has_no_repeats(@blocs) and follows_alliances(@blocs)

// Why a sheet can't be counted.
pub type Obstacle = no_votes | no_seats | bad_seats | bad_votes(name: Text)

pub type Reading = counted(Tally) | stopped(Obstacle)

// The party has what was entered in the row that its number gives.
pub spec fn is_entered(sheet: Sheet, party: Party) -> Bool {
  if not 1 <= party.number <= sheet.entries.size { return false }
  entry = sheet.entries[party.number - 1]
  party.name == sheet.name_of(party.number - 1)
    and read_votes(entry.votes) == party.votes
    and party.color == entry.color
    and party.alliance == entry.alliance
}

pub spec fn has_every_row(blocs: [List<Party>], rows: Int) -> Bool {
  every row in 0..rows {
    any members in blocs {
      any party in members { party.number == row + 1 }
    }
  }
}

pub spec fn has_no_repeats(blocs: [List<Party>]) -> Bool {
  every i, ours in blocs {
    every j, theirs in blocs {
      every k, one in ours {
        every m, other in theirs {
          if one.number == other.number { i == j and k == m }
        }
      }
    }
  }
}

// Two lists share a bloc just if they were given the same letter.
pub spec fn follows_alliances(blocs: [List<Party>]) -> Bool {
  every i, ours in blocs {
    every j, theirs in blocs {
      every one in ours {
        every other in theirs {
          (i == j)
            == (one.number == other.number
              or (one.alliance is not none and one.alliance == other.alliance))
        }
      }
    }
  }
}

pub fn read_sheet(sheet: Sheet) -> Reading {
  // The result is withheld if any figure can't be read, or nobody has a vote, and only then.
  claim (result is :counted(_))
    == (not sheet.seats.is_blank()
      and read_seats(sheet.seats) is not none
      and (every entry in sheet.entries { read_votes(entry.votes) is not none })
      and any entry in sheet.entries { read_votes(entry.votes) != 0 })
  claim if result is :counted(tally) {
    tally.count.election.method == sheet.method
      and read_seats(sheet.seats) == tally.count.election.seats
      and (every members in tally.blocs {
        every party in members { is_entered(sheet, party) }
      })
      and has_every_row(tally.blocs, sheet.entries.size)
      and tally.is_finished == every entry in sheet.entries { not entry.votes.is_blank() }
  }

  claim never panics
  claim terminates

  var parties = List<Party>()
  for row, entry in sheet.entries {
    invariant parties.size == row
    invariant every i, party in parties { party.number == i + 1 and is_entered(sheet, party) }

    name = sheet.name_of(row)
    votes = read_votes(entry.votes) else return :stopped(:bad_votes(name))
    parties.push(Party {
      number: row + 1,
      name,
      color: entry.color,
      votes,
      alliance: entry.alliance,
    })
  }

  if sheet.seats.is_blank() { return :stopped(:no_seats) }
  seats = read_seats(sheet.seats) else return :stopped(:bad_seats)
  if parties.all(party => party.votes == 0) { return :stopped(:no_votes) }

  blocs = form_blocs(parties)
  votes = blocs.map(members => Bloc(members.map(party => party.votes)))
  :counted(Tally {
    blocs,
    count: Count(Election { method: sheet.method, seats, blocs: votes }),
    is_finished: not sheet.entries.any(entry => entry.votes.is_blank()),
  })
}

// A blank counts as no votes, so that the result can grow as the sheet is filled in.
pub fn read_votes(text: Str) -> Votes? {
  claim every votes: Votes {
    (result == votes)
      == if text.is_blank() { votes == 0 } else { figures.read_whole(text) == votes }
  }

  if text.is_blank() { 0 } else { Votes.of(try figures.read_whole(text)) }
}

pub fn read_seats(text: Str) -> Seats? {
  claim every number: Seats {
    (result == number) == (number > 0 and figures.read_whole(text) == number)
  }

  seats = try figures.read_whole(text)
  if seats == 0 { none } else { Seats.of(seats) }
}

fn form_blocs(parties: [Party]) -> List<List<Party>> {
  proved require every i, party in parties { party.number == i + 1 }
  claim is_made_of(result, parties)
    and has_every_row(result, parties.size)
    and has_no_repeats(result)
    and follows_alliances(result)

  var blocs = List<List<Party>>()
  for row, party in parties {
    invariant is_made_of(blocs, parties[..row])
    invariant has_every_row(blocs, row) and has_no_repeats(blocs)
    invariant follows_alliances(blocs)

    joined = blocs.find_where(members => members[0].alliance == party.alliance)
    if party.alliance is not none and joined is some(at) {
      blocs[at].push(party)
    } else {
      blocs.push([party])
    }
  }

  blocs
}

spec fn is_made_of(blocs: [List<Party>], parties: [Party]) -> Bool {
  blocs.size <= parties.size and every members in blocs {
    0 < members.size <= parties.size and every party in members {
      1 <= party.number <= parties.size and party == parties[party.number - 1]
    }
  }
}

pub fn Tally.party(self, at: Position) -> read Party { @blocs[at.bloc][at.member] }

pub fn Tally.positions(self) -> List<Position> { @count.election.positions() }

pub fn Tally.seats_text(self, at: Position) -> Text {
  require @count.election.has(at)
  spec sure = @count.seats(at)
  claim result
    == if can_end_with(@count.election, at, sure + 1) { "{sure} or {sure + 1}" } else { "{sure}" }
  claim never panics
  claim terminates

  seats = @count.seats(at)
  if @count.is_tied(at) { "{seats} or {seats + 1}" } else { "{seats}" }
}

pub fn Tally.total_votes(self) -> Int {
  claim result == @count.election.blocs.sum(bloc => total(bloc)) and result > 0
  claim never panics

  @count.among.total_votes()
}

pub fn Obstacle.advice(self) -> Text {
  match self {
    :no_votes => "Enter each list’s votes, and the seats appear here."
    :no_seats => "Enter the number of seats, and then each list’s votes."
    :bad_seats => "The seats must be a whole number from 1 to {max_seats}."
    :bad_votes(name) => "The votes for {name} must be a whole number up to {figures.whole(max_votes)}, with no point or comma. An apostrophe or a space can only mark thousands."
  }
}

// What can be counted, but may well be a slip.
pub fn warnings(sheet: Sheet) -> List<Text> {
  var found = List<Text>(), blank = List<Text>(), names = Set<Text>()
  alliances = sheet.alliance_choices().filter(alliance => sheet.lists_in(alliance) > 1)
  alliance_names = Map.of(alliances.map(alliance_name), name => (unicode.name_key(name), name))
  for row, entry in sheet.entries {
    name = sheet.name_of(row)
    name_key = unicode.name_key(name)
    if entry.votes.is_blank() { blank.push(name) }
    if names.has(name_key) { found.push("List {row + 1} repeats the name {name}.") }
    names.add(name_key)
    if alliance_names.get(name_key) is some(alliance) {
      found.push("List {row + 1} has the same name as {alliance}.")
    }

    if entry.alliance is some(joined) and sheet.lists_in(joined) == 1 {
      found.push("{alliance_name(joined)} has only {name}, which is counted as standing alone.")
    }
  }

  if not blank.is_empty() {
    found.insert(
      0,
      "No votes are entered for {figures.listed(blank)}, so this result is provisional.",
    )
  }

  found
}
