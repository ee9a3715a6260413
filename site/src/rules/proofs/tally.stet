part of tally

spec fn votes_of(parties: [Party]) -> Int { parties.sum(party => party.votes) }

spec fn allied_votes(parties: [Party], alliance: Alliance?) -> Int {
  parties.sum(party => if party.alliance == alliance { Int(party.votes) } else { 0 })
}

// The blocs have all the votes, and each has those of its one list or of its letter.
spec fn has_joint_votes(blocs: [List<Party>], parties: [Party]) -> Bool {
  blocs.sum(members => votes_of(members)) == votes_of(parties) and every members in blocs {
    members.size > 0
      and votes_of(members)
        == if members[0].alliance is none {
          Int(members[0].votes)
        } else {
          allied_votes(parties, members[0].alliance)
        }
  }
}

spec fn are_read_from(parties: [Party], entries: [Entry]) -> Bool {
  parties.size == entries.size and every i, party in parties {
    party_votes(entries[i]) == party.votes and party.alliance == entries[i].alliance
  }
}

proof fn sums_are_the_sheets(entries: [Entry], parties: [Party], alliance: Alliance?) {
  require are_read_from(parties, entries)
  claim votes_of(parties) == entries.sum(entry => party_votes(entry) else 0)
  claim allied_votes(parties, alliance)
    == entries.sum(other => if other.alliance == alliance { party_votes(other) else 0 } else { 0 })

  if parties.size > 0 {
    sums_are_the_sheets(entries[..entries.size - 1], parties[..parties.size - 1], alliance)
  }
}

spec fn holds_votes(election: Election, blocs: [List<Party>]) -> Bool {
  election.blocs.size == blocs.size and every i, members in blocs {
    members.size == election.blocs[i].size
      and every j, party in members { party.votes == election.blocs[i][j] }
  }
}

proof fn totals_are_the_parties(election: Election, blocs: [List<Party>]) {
  require holds_votes(election, blocs)
  claim every i, members in blocs { total(election.blocs[i]) == votes_of(members) }
  claim election.total_votes() == blocs.sum(members => votes_of(members))
}

proof fn quorum_is_the_sheets(
  sheet: Sheet,
  parties: [Party],
  blocs: [List<Party>],
  election: Election,
) {
  require are_read_from(parties, sheet.entries) and read_quorum(sheet.quorum) == election.quorum
  require is_made_of(blocs, parties)
    and follows_alliances(blocs)
    and has_joint_votes(blocs, parties)
  require has_every_row(blocs, parties.size) and holds_votes(election, blocs)
  require any party in parties { party.votes > 0 }
  claim applies_quorum(sheet, blocs, election)
  claim election.has_votes() == any entry in sheet.entries { not misses_quorum(sheet, entry) }

  totals_are_the_parties(election, blocs)
  sums_are_the_sheets(sheet.entries, parties, none)
  prove every i, members in blocs {
    every party in members {
      election.shuts_out(i) == misses_quorum(sheet, sheet.entries[party.number - 1])
    }
  } by {
    sums_are_the_sheets(sheet.entries, parties, party.alliance)
  }

  some_votes_compete(election)
}

proof fn some_votes_compete(election: Election) {
  require election.total_votes() > 0
  claim election.has_votes() == any i in 0..election.blocs.size { not election.shuts_out(i) }
}
