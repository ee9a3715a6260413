// Every list's result, and what becomes of each of the council's seats.
import ./count { Position }
import ./figures
import ./quotient { max_lists }
import ./slate { Slate }
import ./tally { Tally }

pub type Council { pub readonly tally: Tally, pub readonly slates: List<Slate> }
  // Each list has one slate, with its own seats.
  claim every slate in @slates { slate.is_from(@tally) }
  claim every at: Position {
    @slates.count(slate => slate.at == at) == if @tally.count.election.has(at) { 1 } else { 0 }
  }
  claim @slates.sum(slate => slate.seats)
    == @tally.count.within.sum(inner => inner.shares.sum(share => share.seats))
  claim @slates.size <= max_lists * max_lists

pub fn Council.new(take tally: Tally) -> Council {
  claim result.tally == tally
  claim never panics
  claim terminates

  var slates = List<Slate>()
  for bloc, members in tally.blocs {
    invariant slates.sum(slate => slate.seats)
      == tally.count.within[..bloc].sum(inner => inner.shares.sum(share => share.seats))
    invariant slates.size <= bloc * max_lists
    invariant are_slates_before(slates, tally, bloc, 0)

    spec earlier = slates.sum(slate => slate.seats)
    for member in 0..members.size {
      invariant slates.sum(slate => slate.seats)
        == earlier + tally.count.within[bloc].shares[..member].sum(share => share.seats)
      invariant slates.size <= bloc * max_lists + member
      invariant are_slates_before(slates, tally, bloc, member)

      slates.push(Slate(tally, Position { bloc, member }))
    }
  }

  Council { tally, slates }
}

spec fn are_slates_before(slates: [Slate], tally: Tally, bloc: Int, member: Int) -> Bool {
  (every slate in slates { slate.is_from(tally) }) and every at: Position {
    is_before = at.bloc < bloc or (at.bloc == bloc and at.member < member)
    slates.count(slate => slate.at == at)
      == if tally.count.election.has(at) and is_before { 1 } else { 0 }
  }
}

// `unnamed` is the seats of lists without candidates.
pub data Account { elected: Int, awaiting: Int, vacant: Int, unnamed: Int }

pub fn Council.account(self) -> Account {
  spec count = @tally.count
  claim result.elected + result.awaiting + result.vacant + result.unnamed == count.election.seats
  claim result.elected == @slates.sum(slate => slate.placings.count(it => it.standing == :elected))
  claim result.vacant == @slates.sum(slate => if slate.placings.size > 0 {
    max(slate.seats - slate.placings.size, 0)
  } else {
    0
  })

  claim result.unnamed
    == @slates.sum(slate => if slate.placings.size == 0 { slate.seats } else { 0 })

  // No seat that's open between lists is taken for a settled one.
  claim result.awaiting >= count.open()
  claim never panics
  claim terminates

  proof seats_are_accounted_for(@slates)
  prove @slates.sum(slate => slate.seats) + count.open() == count.election.seats
  Account {
    elected: @slates.sum(slate => slate.elected()),
    // An open seat is no list's yet, so a tie between candidates doesn't count it again.
    awaiting: @tally.count.open() + @slates.sum(slate => slate.filled() - slate.elected()),
    vacant: @slates.sum(slate => slate.vacant()),
    unnamed: @slates.sum(slate => slate.unnamed()),
  }
}

proof fn seats_are_accounted_for(slates: [Slate]) {
  claim slates.sum(slate => slate.seats)
    == slates.sum(slate => slate.elected())
      + slates.sum(slate => slate.filled() - slate.elected())
      + slates.sum(slate => slate.vacant())
      + slates.sum(slate => slate.unnamed())

  if slates.size > 0 { seats_are_accounted_for(slates[..slates.size - 1]) }
}

pub fn Council.line(self) -> Text {
  Account { elected, awaiting, vacant, unnamed } = @account()
  seats = figures.counted(@tally.count.election.seats, "seat")
  "{elected} elected + {awaiting} awaiting a tie-break + {vacant} vacant + {unnamed} on lists without candidates = {seats}"
}
