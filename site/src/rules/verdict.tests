import ./model { SmallElection, seat_range }
import ./sheet { Alliance, Entry, Sheet }
import ./tally { read_sheet }

// The lists' names have no digits, so that every number in a verdict is an amount of votes.
fn sheet_of(small: SmallElection) -> Sheet {
  var entries = List<Entry>()
  for at, bloc in small.blocs {
    for votes in bloc {
      entries.push(Entry { name: "Nord", votes: "{votes}", alliance: Alliance(at), color: 0 })
    }
  }

  Sheet { seats: "{small.seats}", method: small.method, entries }
}

fn tally_of(sheet: Sheet) -> Tally {
  :counted(counted_sheet) = read_sheet(sheet) else panic("the sheet wasn't counted")
  counted_sheet
}

test "fewer votes than the verdict speaks of can go to the wrong list, and no seat moves" (
  small: SmallElection,
) {
  if not small.has_votes() { return }
  verdict = Verdict(tally_of(sheet_of(small)))
  if verdict.firmness == :tied { return }
  words = "{verdict.headline} {verdict.details.join(" ")}".split(' ').list()
  least = words.filter_map(word => word.to_int()).min() else return

  election = small.election()
  places = election.positions()
  for from in places {
    for to in places {
      moved = min(least - 1, Int(election.votes(from)))
      var other = copy election
      other.blocs[from.bloc][from.member] -= moved
      other.blocs[to.bloc][to.member] += moved
      expect places.all(at => seat_range(other, at) == seat_range(election, at))
    }
  }
}

test "a blank in any row makes a verdict provisional, and leaves a tie as it is" (
  small: SmallElection,
  place: u8,
  alliance: Alliance?,
) {
  if not small.has_votes() { return }
  var sheet = sheet_of(small)
  row = Int(place) % (sheet.entries.size + 1)
  sheet.entries.insert(row, Entry { name: each("", "West"), votes: "0", alliance, color: 0 })
  finished = Verdict(tally_of(sheet))
  expect finished.firmness is :tied | :close | :clear

  sheet.entries[row].votes = each("", " ", "\u{a0}")
  unfinished = Verdict(tally_of(sheet))
  if finished.firmness == :tied {
    expect unfinished == finished
  } else {
    expect unfinished.headline == "Provisional: some votes aren’t entered yet."
    expect unfinished.details == ["Enter 0 for a list with no votes, or remove its row."]
  }
}
