// Turns a sheet into a count, and keeps the names and colors that go with its numbers.
import unicode
import ./count { Bloc, Count, Election, Position }
import ./figures
import ./quotient { Seats, Votes, max_seats, max_votes }
import ./sheet { Alliance, Color, Entry, Sheet, alliance_name }

// A party's list. Its number is its row on the sheet, from 1.
pub data Party { key number: Int, name: Text, color: Color, votes: Votes, alliance: Alliance? }

pub type Tally { pub readonly blocs: List<List<Party>>, pub readonly count: Count }

// Why a sheet can't be counted.
pub type Obstacle = no_votes | no_seats | bad_seats | bad_votes(name: Text)

pub type Reading = counted(Tally) | stopped(Obstacle)

pub fn read_sheet(sheet: Sheet) -> Reading {
  var parties = List<Party>()
  for row, entry in sheet.entries {
    name = sheet.name_of(row)
    votes = read_votes(entry.votes) else return :stopped(:bad_votes(name))
    parties.push(Party {
      number: row + 1,
      name,
      color: entry.color,
      votes,
      alliance: entry.alliance,
    })
  }

  if sheet.seats.is_blank() { return :stopped(:no_seats) }
  seats = read_seats(sheet.seats) else return :stopped(:bad_seats)
  if parties.all(party => party.votes == 0) { return :stopped(:no_votes) }

  blocs = form_blocs(parties)
  votes = blocs.map(members => Bloc(members.map(party => party.votes)))
  :counted(Tally { blocs, count: Count(Election { method: sheet.method, seats, blocs: votes }) })
}

// A blank counts as no votes, so that the result can grow as the sheet is filled in.
pub fn read_votes(text: Str) -> Votes? {
  if text.is_blank() { 0 } else { Votes.of(try figures.read_whole(text)) }
}

pub fn read_seats(text: Str) -> Seats? {
  seats = try figures.read_whole(text)
  if seats == 0 { none } else { Seats.of(seats) }
}

fn form_blocs(parties: [Party]) -> List<List<Party>> {
  var blocs = List<List<Party>>()
  for party in parties {
    joined = blocs.find_where(members => members[0].alliance == party.alliance)
    if party.alliance is not none and joined is some(at) {
      blocs[at].push(party)
    } else {
      blocs.push([party])
    }
  }

  blocs
}

pub fn Tally.party(self, at: Position) -> read Party { @blocs[at.bloc][at.member] }

pub fn Tally.positions(self) -> List<Position> { @count.election.positions() }

pub fn Tally.seats_text(self, at: Position) -> Text {
  seats = @count.seats(at)
  if @count.is_tied(at) { "{seats} or {seats + 1}" } else { "{seats}" }
}

pub fn Tally.total_votes(self) -> Int { @count.among.total_votes() }

pub fn Obstacle.advice(self) -> Text {
  match self {
    :no_votes => "Enter each list’s votes, and the seats appear here."
    :no_seats => "Enter the number of seats, and then each list’s votes."
    :bad_seats => "The seats must be a whole number from 1 to {max_seats}."
    :bad_votes(name) => "The votes for {name} must be a whole number up to {figures.whole(max_votes)}, with no point or comma. An apostrophe or a space can only mark thousands."
  }
}

// What can be counted, but may well be a slip.
pub fn warnings(sheet: Sheet) -> List<Text> {
  var found = List<Text>(), blank = List<Text>(), names = Set<Text>()
  for row, entry in sheet.entries {
    name = sheet.name_of(row)
    if entry.votes.is_blank() { blank.push(name) }
    if names.has(unicode.name_key(name)) { found.push("List {row + 1} repeats the name {name}.") }
    names.add(unicode.name_key(name))
    if entry.alliance is some(joined) and sheet.entries.count(it => it.alliance == joined) == 1 {
      found.push("{alliance_name(joined)} has only {name}, which is counted as standing alone.")
    }
  }

  if not blank.is_empty() {
    found.insert(
      0,
      "No votes are entered for {figures.listed(blank)}, so this result is provisional.",
    )
  }

  found
}
