// Says in words how firm the result is.
import ./closest { Contest, closest_contest, is_contest }
import ./figures { counted, listed }
import ./rounds
import ./tally { Tally }
import ./ties { Tie }

pub type Firmness = tied | close | clear

pub data Verdict { firmness: Firmness, headline: Text, details: List<Text> }

// An error is small if it's within 0.1% of the votes, or if three ballots on the wrong pile could
// cause it. A ballot has a vote for each seat, which one list would then lose and another gain.
pub fn small_error(tally: Tally) -> Int {
  misplaced_ballot = 2 * tally.count.election.seats
  max(tally.total_votes() / 1000, 3 * misplaced_ballot)
}

// The sentence lists the tie's contenders by name, and then the seats that they tie for.
pub spec fn reports(sentence: Str, tally: Tally, tie: Tie) -> Bool {
  ties.is_exact(tally.count, tie) and any names: List<Text> {
    names.size == tie.contenders.size
      and (every i, at in tie.contenders {
        names[i] == rounds.contender(tally, tie.round, at).name
      })
      and sentence.contains("{listed(names)} tie for {counted(tie.seats, "seat")}")
  }
}

// There's a sentence for each tie, and then only the advice.
pub spec fn reports_each_tie(details: [Text], tally: Tally) -> Bool {
  all = ties.all(tally.count)
  details.size == all.size + 1 and every i, tie in all { reports(details[i], tally, tie) }
}

pub fn Verdict.new(tally: Tally) -> Verdict {
  // A result is never called close or clear while a seat awaits a tie-break.
  claim (result.firmness == :tied) == (tally.count.open() > 0)
  claim if result.firmness == :tied { reports_each_tie(result.details, tally) }

  if tally.count.open() > 0 { return tied(tally) }
  contest = closest_contest(tally.count)
    else return Verdict { firmness: :clear, headline: "Only one list is standing.", details: [] }

  error = counted(contest.votes, "vote")
  details: List<Text> = [
    describe_contest(tally, contest),
    "No smaller error moves a seat, however it’s spread over the lists.",
  ]
  if contest.votes <= small_error(tally) {
    Verdict {
      firmness: :close,
      headline: "Close: an error of {error} could change the result.",
      details,
    }
  } else {
    Verdict {
      firmness: :clear,
      headline: "Clear: it takes an error of {error} to change the result.",
      details,
    }
  }
}

fn describe_contest(tally: Tally, contest: Contest) -> Text {
  proved require is_contest(tally.count, contest)

  holder = rounds.contender(tally, contest.round, contest.holder).name
  rival = rounds.contender(tally, contest.round, contest.rival).name
  amount = figures.whole(contest.votes)
  if contest.is_rivals_gain(tally.count) {
    "With {amount} more, {rival} would catch up with {holder} for a seat."
  } else {
    "With {amount} fewer, {holder} would be caught by {rival} for a seat."
  }
}

fn tied(tally: Tally) -> Verdict {
  claim reports_each_tie(result.details, tally)

  open = tally.count.open()
  var details = ties.all(tally.count).map(tie => describe_tie(tally, tie))
  details.push("This page doesn’t break ties. Your election law says how, often by drawing lots.")
  verb = if open == 1 { "awaits" } else { "await" }
  Verdict { firmness: :tied, headline: "Tie: {counted(open, "seat")} {verb} a tie-break.", details }
}

fn describe_tie(tally: Tally, tie: Tie) -> Text {
  proved require ties.is_exact(tally.count, tie)
  claim reports(result, tally, tie)
  claim never panics
  claim terminates

  split = tally.count.split(tie.round)
  names = tie.contenders.map(at => rounds.contender(tally, tie.round, at).name)
  divisions = tie.contenders.map(at => figures.division(split.shares[at].next(split.method)))
  opening = match tie.round {
    :among => ""
    :within(bloc) if tie.is_follow_up => "If {rounds.bloc_name(tally, bloc)} wins its tie-break, "
    :within(bloc) => "Within {rounds.bloc_name(tally, bloc)}, "
  }

  stake = "{listed(names)} tie for {counted(tie.seats, "seat")}"
  "{opening}{stake}, since {divisions.join(" = ")}."
}
