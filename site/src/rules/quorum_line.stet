// Says in words what the quorum comes to, and who missed it.
import ./figures
import ./quorum
import ./tally { Party, Tally }

pub fn of(tally: Tally) -> Text? {
  claim (result is none) == (tally.count.election.quorum == 0)

  election = tally.count.election
  if election.quorum == 0 { return none }
  names = below_quorum(tally).map(party => party.name)
  outcome = if names.is_empty() {
    "Every list reached it."
  } else {
    "{figures.listed(names)} missed it."
  }

  "The quorum of {quorum.describe(election.quorum, election.total_votes())}. {outcome}"
}

// The lists that miss the quorum, in the order of entry.
pub fn below_quorum(tally: Tally) -> List<Party> {
  claim every party: Party {
    result.has(party)
      == any i, members in tally.blocs { members.has(party) and tally.count.election.shuts_out(i) }
  }

  claim every i in 1..result.size { result[i - 1].number <= result[i].number }
  claim never panics
  claim terminates

  var found = List<Party>()
  for bloc, members in tally.blocs {
    if tally.count.election.shuts_out(bloc) { found.extend(members) }
  }

  found.sorted_by(party => party.number)
}
