// Names the rounds of a count, and those who compete in each.
import ./count { Round }
import ./sheet { Color, alliance_name }
import ./tally { Tally }

// A list, or an alliance with the colors of all its lists.
pub data Contender { name: Text, colors: List<Color> }

// The blocs that have more than one list.
pub fn alliances(tally: Tally) -> List<Size> {
  List.filled_by(tally.blocs.size, bloc => Size(bloc)).filter(bloc => tally.blocs[bloc].size > 1)
}

pub fn all(tally: Tally) -> List<Round> {
  var rounds: List<Round> = [:among]
  for bloc in alliances(tally) { rounds.push(:within(bloc)) }
  rounds
}

pub fn title(tally: Tally, round: Round) -> Text {
  match round {
    :among if alliances(tally).is_empty() => "Among the lists"
    :among => "Among alliances"
    :within(bloc) => "Within {bloc_name(tally, bloc)}"
  }
}

pub fn bloc_name(tally: Tally, bloc: Size) -> Text {
  first = tally.blocs[bloc][0]
  if tally.blocs[bloc].size > 1 and first.alliance is some(alliance) {
    return alliance_name(alliance)
  }

  first.name
}

pub fn contender(tally: Tally, round: Round, at: Size) -> Contender {
  match round {
    :among => Contender { name: bloc_name(tally, at), colors: tally.blocs[at].map(it => it.color) }
    :within(bloc) => {
      party = tally.blocs[bloc][at]
      Contender { name: party.name, colors: [party.color] }
    }
  }
}
