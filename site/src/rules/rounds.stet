// Names the rounds of a count, and those who compete in each.
import ./count { Round }
import ./sheet { Color, alliance_name }
import ./tally { Tally }

// A list, or an alliance with the colors of all its lists.
pub data Contender { name: Text, colors: List<Color> }

// The blocs that have more than one list.
pub fn alliances(tally: Tally) -> List<Size> {
  List.filled_by(tally.blocs.size, bloc => Size(bloc)).filter(bloc => tally.blocs[bloc].size > 1)
}

// An alliance that misses the quorum has no round of its own.
pub fn all(tally: Tally) -> List<Round> {
  claim result.has(:among) and every round in result { tally.count.has(round) }
  claim every bloc, members in tally.blocs {
    result.has(:within(bloc)) == (members.size > 1 and not tally.count.election.shuts_out(bloc))
  }

  var rounds: List<Round> = [:among]
  admitted = alliances(tally).filter(bloc => not tally.count.election.shuts_out(bloc))
  for bloc in admitted { rounds.push(:within(bloc)) }
  rounds
}

// The positions of those who have quotients in a round.
pub fn entrants(tally: Tally, round: Round) -> List<Size> {
  require tally.count.has(round)
  claim every at in 0..tally.count.split(round).shares.size {
    result.has(at) == not (round == :among and tally.count.election.shuts_out(at))
  }

  List
    .filled_by(tally.count.split(round).shares.size, at => Size(at))
    .filter(at => round != :among or not tally.count.election.shuts_out(at))
}

pub fn title(tally: Tally, round: Round) -> Text {
  match round {
    :among if all(tally).size == 1 => "Among the lists"
    :among => "Among alliances"
    :within(bloc) => "Within {bloc_name(tally, bloc)}"
  }
}

pub fn bloc_name(tally: Tally, bloc: Size) -> Text {
  first = tally.blocs[bloc][0]
  if tally.blocs[bloc].size > 1 and first.alliance is some(alliance) {
    return alliance_name(alliance)
  }

  first.name
}

pub fn contender(tally: Tally, round: Round, at: Size) -> Contender {
  require tally.count.has(round) and at < tally.count.split(round).shares.size

  // The name is that of the list, or of the alliance, whose votes compete at this place.
  spec lists = if round is :within(bloc) {
    tally.blocs[bloc][at..at + 1]
  } else {
    tally.blocs[at][..]
  }

  claim every party in lists {
    if lists.size == 1 {
      result.name == party.name
    } else {
      party.alliance is some(joined) and result.name == alliance_name(joined)
    }
  }

  match round {
    :among => Contender { name: bloc_name(tally, at), colors: tally.blocs[at].map(it => it.color) }
    :within(bloc) => {
      party = tally.blocs[bloc][at]
      Contender { name: party.name, colors: [party.color] }
    }
  }
}
