import ./model { SmallElection, seat_range }
import ./sheet { Alliance, Entry, Sheet }
import ./tally { read_sheet }

// The lists' names have no digits, so that every number in a verdict is an amount of votes.
fn tally_of(small: SmallElection) -> Tally {
  var entries = List<Entry>()
  for at, bloc in small.blocs {
    for votes in bloc {
      entries.push(Entry { name: "Nord", votes: "{votes}", alliance: Alliance(at), color: 0 })
    }
  }

  sheet = Sheet { seats: "{small.seats}", method: small.method, entries }
  :counted(counted_sheet) = read_sheet(sheet) else panic("the sheet wasn't counted")
  counted_sheet
}

test "fewer votes than the verdict speaks of can go to the wrong list, and no seat moves" (
  small: SmallElection,
) {
  if not small.has_votes() { return }
  verdict = Verdict(tally_of(small))
  if verdict.firmness == :tied { return }
  words = "{verdict.headline} {verdict.details.join(" ")}".split(' ').list()
  least = words.filter_map(word => word.to_int()).min() else return

  election = small.election()
  places = election.positions()
  for from in places {
    for to in places {
      moved = min(least - 1, Int(election.votes(from)))
      var other = copy election
      other.blocs[from.bloc][from.member] -= moved
      other.blocs[to.bloc][to.member] += moved
      expect places.all(at => seat_range(other, at) == seat_range(election, at))
    }
  }
}
