// Says in words how firm the result is.
import ./closest { Upset, is_upset, smallest_upset, withstands }
import ./count { Count, Election, total }
import ./figures { counted, listed }
import ./rounds
import ./sheet { Sheet, alliance_name }
import ./tally { Tally, counted_figures, read_sheet }
import ./ties { Tie }

pub type Firmness = tied | provisional | close | clear

pub data Verdict { firmness: Firmness, headline: Text, details: List<Text> }

const provisional = Verdict {
  firmness: :provisional,
  headline: "Provisional: some votes aren’t entered yet.",
  details: ["Enter 0 where there were no votes."],
}

pub const tie_advice =
  "This page doesn’t break ties. Your election law says how, often by drawing lots."

// An error is small if it's within 0.1% of the votes, or if three ballots on the wrong pile could
// cause it. A ballot has a vote for each seat, which one list would then lose and another gain.
pub spec fn is_small(election: Election, error: Int) -> Bool {
  1000 * error <= election.blocs.sum(bloc => total(bloc)) or error <= 3 * 2 * election.seats
}

// The largest error that's small.
pub fn small_error(tally: Tally) -> Int {
  claim every error: Int { is_small(tally.count.election, error) == (error <= result) }

  misplaced_ballot = 2 * tally.count.election.seats
  max(tally.total_votes() / 1000, 3 * misplaced_ballot)
}

// The sentence gives the tie's alliance, its contenders, its seats and its quotients, and no more.
pub spec fn reports(sentence: Str, tally: Tally, tie: Tie) -> Bool {
  ties.is_exact(tally.count, tie) and any opening: Text {
    any names: List<Text> {
      any divisions: List<Text> {
        names_alliance(opening, tally, tie)
          and names_contenders(names, tally, tie)
          and are_tied_quotients(divisions, tally.count, tie)
          and listed(names) returns _
          and counted(tie.seats, "seat") returns _
          and sentence
            == "{opening}{listed(names)} tie for {counted(tie.seats, "seat")}, since {divisions.join(" = ")}."
      }
    }
  }
}

// A tie within an alliance opens with the letter that all of its lists were given.
pub spec fn names_alliance(opening: Str, tally: Tally, tie: Tie) -> Bool {
  require ties.is_exact(tally.count, tie)

  :within(bloc) = tie.round else return opening == ""
  every party in tally.blocs[bloc] {
    party.alliance is some(joined)
      and opening
        == if tie.is_follow_up {
          "If {alliance_name(joined)} wins its tie-break, "
        } else {
          "Within {alliance_name(joined)}, "
        }
  }
}

pub spec fn names_contenders(names: [Text], tally: Tally, tie: Tie) -> Bool {
  require ties.is_exact(tally.count, tie)

  names.size == tie.contenders.size
    and every i, at in tie.contenders { names[i] == rounds.contender(tally, tie.round, at).name }
}

// Each is its contender's votes over its next divisor in the election's method, and all of them
// equal the highest quotient that has no seat.
pub spec fn are_tied_quotients(divisions: [Text], count: Count, tie: Tie) -> Bool {
  require ties.is_exact(count, tie)

  split = count.split(tie.round)
  divisions.size == tie.contenders.size and every i, at in tie.contenders {
    quotient = count.election.method.quotient(split.shares[at].votes, split.shares[at].seats)
    quotient.ties(split.bar)
      and figures.division(quotient) returns _
      and divisions[i] == figures.division(quotient)
  }
}

// There's a sentence for each tie, and then only the advice.
pub spec fn reports_each_tie(details: [Text], tally: Tally) -> Bool {
  if not (ties.all(tally.count) returns _) { return false }
  all = ties.all(tally.count)
  details.size == all.size + 1 and every i, tie in all { reports(details[i], tally, tie) }
}

// The words agree with the firmness, and say who would lose and how. Its error is the same in the
// headline and below it, and half of it, rounded up, is given for votes on the wrong list.
pub spec fn tells_of(verdict: Verdict, tally: Tally, upset: Upset) -> Bool {
  require is_upset(tally.count, upset)

  verdict.headline.starts_with(if verdict.firmness == :close { "Close" } else { "Clear" })
    and (if counted(upset.votes(), "vote") returns error {
      verdict.headline.contains("an error of {error}")
    })
    and verdict.details.size == 3
    and states_upset(verdict.details[0], tally, upset)
    and (if counted((upset.votes() + 1) / 2, "such vote") returns misplaced {
      verdict.details[2].ends_with(" at least {misplaced}.")
    })
}

pub spec fn states_upset(sentence: Str, tally: Tally, upset: Upset) -> Bool {
  require is_upset(tally.count, upset)

  if figures.whole(upset.votes()) returns amount {
    match upset {
      :fall(fall) => {
        holder = rounds.contender(tally, :among, fall.bloc).name
        sentence == "With {amount} fewer, {holder} would miss the quorum and have no seat."
      }
      :contest(contest) => {
        holder = rounds.contender(tally, contest.round, contest.holder).name
        rival = rounds.contender(tally, contest.round, contest.rival).name
        sentence
          == if contest.is_from_outside(tally.count) {
            "With {amount} more, {rival} would reach the quorum and catch up with {holder} for a seat."
          } else if contest.is_rivals_gain(tally.count) {
            "With {amount} more, {rival} would catch up with {holder} for a seat."
          } else {
            "With {amount} fewer, {holder} would be caught by {rival} for a seat."
          }
      }
    }
  }
}

pub fn Verdict.new(tally: Tally) -> Verdict {
  // A result is never called close or clear while a seat awaits a tie-break.
  claim (result.firmness == :tied) == (tally.count.open() > 0)
  claim if result.firmness == :tied { reports_each_tie(result.details, tally) }
  claim if result.firmness == :tied and counted(tally.count.open(), "seat") returns seats {
    result.headline.starts_with("Tie: {seats} await")
  }

  // With no tie, an unfinished count is only called provisional, so no error is stated.
  claim (result.firmness == :provisional) == (not tally.is_finished and tally.count.open() == 0)
  claim if result.firmness == :provisional { result == provisional }

  // It's close just if the smallest error that changes the result is small.
  spec is_unopposed = tally.blocs.size == 1 and tally.blocs[0].size == 1
  claim if result.firmness is :close | :clear {
    match smallest_upset(tally.count) {
      some(upset) => (result.firmness == :close) == is_small(tally.count.election, upset.votes())
      none => result.firmness == :clear and is_unopposed
    }
  }

  // Nobody is told that a result is clear when a small error could cost a list a seat.
  claim if result.firmness == :clear and not is_unopposed {
    every error: Int {
      if is_small(tally.count.election, error) { withstands(tally.count, error) }
    }
  }

  claim if result.firmness is (:close | :clear) and smallest_upset(tally.count) is some(upset) {
    tells_of(result, tally, upset)
  }

  claim never panics
  claim terminates

  if tally.count.open() > 0 { return tied(tally) }
  if not tally.is_finished { return provisional }
  upset = smallest_upset(tally.count)
    else return Verdict { firmness: :clear, headline: "Only one list is standing.", details: [] }

  contested(tally, upset)
}

// Nobody is told that a sheet is close or clear while any of its votes are blank.
pub proof fn unfinished_sheet_is_never_judged(sheet: Sheet, row: Size) {
  require row < sheet.entries.size
  require any text in counted_figures(sheet.entries[row]) { text.is_blank() }
  claim if read_sheet(sheet) is :counted(tally) and Verdict(tally) returns verdict {
    verdict.firmness is not (:close | :clear)
  }
}

fn contested(tally: Tally, upset: Upset) -> Verdict {
  proved require is_upset(tally.count, upset) and upset.votes() > 0
  claim tells_of(result, tally, upset)

  error = counted(upset.votes(), "vote")
  misplaced = counted(upset.votes().ceil_div(2), "such vote")
  stake = if tally.has_candidates() { "the lists’ seats" } else { "the result" }
  details: List<Text> = [
    describe_upset(tally, upset),
    "No smaller error moves a seat, however it’s spread over the lists.",
    "A vote for the wrong list counts twice, so it takes at least {misplaced}.",
  ]
  if upset.votes() <= small_error(tally) {
    Verdict {
      firmness: :close,
      headline: "Close: an error of {error} could change {stake}.",
      details,
    }
  } else {
    Verdict {
      firmness: :clear,
      headline: "Clear: it takes an error of {error} to change {stake}.",
      details,
    }
  }
}

fn describe_upset(tally: Tally, upset: Upset) -> Text {
  proved require is_upset(tally.count, upset)
  claim states_upset(result, tally, upset)

  amount = figures.whole(upset.votes())
  match upset {
    :fall(fall) => {
      holder = rounds.contender(tally, :among, fall.bloc).name
      "With {amount} fewer, {holder} would miss the quorum and have no seat."
    }
    :contest(contest) => {
      holder = rounds.contender(tally, contest.round, contest.holder).name
      rival = rounds.contender(tally, contest.round, contest.rival).name
      if contest.is_from_outside(tally.count) {
        "With {amount} more, {rival} would reach the quorum and catch up with {holder} for a seat."
      } else if contest.is_rivals_gain(tally.count) {
        "With {amount} more, {rival} would catch up with {holder} for a seat."
      } else {
        "With {amount} fewer, {holder} would be caught by {rival} for a seat."
      }
    }
  }
}

fn tied(tally: Tally) -> Verdict {
  claim reports_each_tie(result.details, tally)

  var details = ties.all(tally.count).map(tie => describe_tie(tally, tie))
  details.push(tie_advice)
  Verdict { firmness: :tied, headline: tie_headline(tally.count.open(), "seat"), details }
}

pub fn tie_headline(waiting: Int, noun: Str) -> Text {
  verb = if waiting == 1 { "awaits" } else { "await" }
  "Tie: {counted(waiting, noun)} {verb} a tie-break."
}

fn describe_tie(tally: Tally, tie: Tie) -> Text {
  proved require ties.is_exact(tally.count, tie)
  claim reports(result, tally, tie)
  claim never panics
  claim terminates

  split = tally.count.split(tie.round)
  names = tie.contenders.map(at => rounds.contender(tally, tie.round, at).name)
  divisions = tie.contenders.map(at => figures.division(split.shares[at].next(split.method)))
  opening = match tie.round {
    :among => ""
    :within(bloc) if tie.is_follow_up => "If {rounds.bloc_name(tally, bloc)} wins its tie-break, "
    :within(bloc) => "Within {rounds.bloc_name(tally, bloc)}, "
  }

  // These point the prover to the three parts that `reports` asks for.
  prove names_alliance(opening, tally, tie)
  prove names_contenders(names, tally, tie)
  prove are_tied_quotients(divisions, tally.count, tie)
  stake = "{listed(names)} tie for {counted(tie.seats, "seat")}"
  "{opening}{stake}, since {divisions.join(" = ")}."
}
