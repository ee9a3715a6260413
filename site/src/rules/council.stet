// Every list's result, and what becomes of each of the council's seats.
import ./figures
import ./slate { Slate }
import ./tally { Tally }

pub type Council { pub readonly tally: Tally, pub readonly slates: List<Slate> }
  // Each list has its slate, in the order of the count's positions.
  claim @slates == @tally.positions().map(at => Slate(@tally, at))

pub fn Council.new(take tally: Tally) -> Council {
  claim result.tally == tally
  claim never panics
  claim terminates

  slates = tally.positions().map(at => Slate(tally, at))
  Council { tally, slates }
}

// `unnamed` is the seats of lists without candidates.
pub data Account { elected: Int, awaiting: Int, vacant: Int, unnamed: Int }

pub fn Council.account(self) -> Account {
  spec count = @tally.count
  claim result.elected + result.awaiting + result.vacant + result.unnamed == count.election.seats
  claim result.elected == @slates.sum(slate => slate.places.count(it => it.standing == :elected))
  claim result.vacant == @slates.sum(slate => if slate.places.size > 0 {
    max(slate.seats - slate.places.size, 0)
  } else {
    0
  })

  claim result.unnamed == @slates.sum(slate => if slate.places.size == 0 { slate.seats } else { 0 })

  // No seat that's open between lists is taken for a settled one.
  claim result.awaiting >= count.open()
  claim never panics
  claim terminates

  Account {
    elected: @slates.sum(slate => slate.elected()),
    // An open seat is no list's yet, so a tie between candidates doesn't count it again.
    awaiting: @tally.count.open() + @slates.sum(slate => slate.filled() - slate.elected()),
    vacant: @slates.sum(slate => slate.vacant()),
    unnamed: @slates.sum(slate => if slate.places.is_empty() { Int(slate.seats) } else { 0 }),
  }
}

pub fn Council.line(self) -> Text {
  Account { elected, awaiting, vacant, unnamed } = @account()
  seats = figures.counted(@tally.count.election.seats, "seat")
  "{elected} elected + {awaiting} awaiting a tie-break + {vacant} vacant + {unnamed} on lists without candidates = {seats}"
}

pub fn Council.vacancy_warnings(self) -> List<Text> {
  var found = List<Text>()
  for slate in @slates {
    (name, vacant) = (slate.party.name, slate.vacant())
    if vacant > 0 {
      verb = if vacant == 1 { "is" } else { "are" }
      found.push("{vacant} of {name}’s seats {verb} vacant, since it has too few candidates.")
    }

    if slate.is_tied and 0 < slate.places.size <= slate.seats {
      found.push(
        "If {name} wins its tie-break, that seat will be vacant, since it has too few candidates."
      )
    }
  }

  found
}
