// Says in words how firm it is who is elected, given the lists' seats.
import ./council { Council }
import ./figures { counted, listed }
import ./slate { Placing, Slate }
import ./verdict { Verdict, tie_advice, tie_headline }

// Three ballots that name someone twice.
const close_lead = 6

// An elected candidate, and a substitute on the same list.
pub data Lead { number: Int, list: Text, holder: Placing, rival: Placing }

pub fn Lead.votes(self) -> Int { @holder.votes - @rival.votes }

pub spec fn is_lead_on(slate: Slate, lead: Lead) -> Bool {
  lead.number == slate.party.number
    and lead.list == slate.party.name
    and slate.placings.has(lead.holder)
    and slate.placings.has(lead.rival)
    and lead.holder.standing == :elected
    and lead.rival.standing == :substitute
}

// Each of the list's elected candidates has more than this many votes over each of its substitutes.
pub spec fn leads_exceed(slate: Slate, votes: Int) -> Bool {
  every holder in slate.placings {
    every rival in slate.placings {
      if holder.standing == :elected and rival.standing == :substitute {
        holder.votes - rival.votes > votes
      }
    }
  }
}

pub spec fn has_no_lead(slate: Slate) -> Bool {
  (every placing in slate.placings { placing.standing != :elected })
    or every placing in slate.placings { placing.standing != :substitute }
}

pub fn of(council: Council) -> Verdict? {
  spec is_tied = any slate in council.slates {
    any placing in slate.placings { placing.standing == :awaiting }
  }

  claim (result is some(verdict) and verdict.firmness == :tied) == is_tied
  claim (result is none)
    == (not is_tied
      and (not council.tally.is_finished or every slate in council.slates { has_no_lead(slate) }))

  // It's clear just if no substitute is within 6 votes of anyone who is elected on their list.
  claim if result is some(verdict) and not is_tied {
    verdict.firmness
      == if every slate in council.slates { leads_exceed(slate, 6) } { :clear } else { :close }
  }

  claim never panics
  claim terminates

  if council.slates.any(slate => slate.placings.any(placing => placing.standing == :awaiting)) {
    return tied(council)
  }

  if not council.tally.is_finished { return none }
  lead = try smallest_lead(council.slates)
  is_close = lead.votes() <= close_lead
  opening = if is_close { "Close" } else { "Clear" }
  Verdict {
    firmness: if is_close { :close } else { :clear },
    headline: "{opening}: {lead.holder.name} leads {lead.rival.name} by {counted(lead.votes(), "vote")} for {lead.list}’s last seat.",
    details: [
      "No list’s last elected candidate has a smaller lead over its first substitute.",
      "Up to {close_lead} votes is close, which is three ballots that name someone twice.",
    ],
  }
}

fn smallest_lead(slates: [Slate]) -> Lead? {
  claim match result {
    some(lead) => (any slate in slates { is_lead_on(slate, lead) })
      and every slate in slates { leads_exceed(slate, lead.votes() - 1) }
    none => every slate in slates { has_no_lead(slate) }
  }

  // Allies are side by side here, so the first entered is found by its number.
  slates.filter_map(lead_on).min_by(lead => (lead.votes(), lead.number))
}

fn lead_on(slate: Slate) -> Lead? {
  claim match result {
    some(lead) => is_lead_on(slate, lead) and leads_exceed(slate, lead.votes() - 1)
    none => has_no_lead(slate)
  }

  holder = try slate.placings.filter(it => it.standing == :elected).min_by(it => it.votes)
  rival = try slate.placings.filter(it => it.standing == :substitute).min_by(it => -Int(it.votes))
  Lead { number: slate.party.number, list: slate.party.name, holder, rival }
}

fn tied(council: Council) -> Verdict {
  var details = council.slates.filter_map(describe_wait)

  // Otherwise the first verdict has just said it.
  if council.tally.count.open() == 0 { details.push(tie_advice) }
  waiting =
    council.slates.sum(slate => slate.placings.count(placing => placing.standing == :awaiting))
  Verdict { firmness: :tied, headline: tie_headline(waiting, "candidate"), details }
}

// Those who wait on one list all have the same votes, since only one of its seats can be open.
fn describe_wait(slate: Slate) -> Text? {
  names =
    slate.placings.filter(placing => placing.standing == :awaiting).map(placing => placing.name)
  if names.is_empty() { return none }
  (who, list) = (listed(names), slate.party.name)
  if not slate.is_tied { return "On {list}, {who} wait because of their equal votes." }
  if names.size == 1 { return "{who} waits on {list}’s tie." }
  "{who} wait on both {list}’s tie and their equal votes."
}
