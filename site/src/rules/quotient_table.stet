// The table of each contender's votes divided by each divisor, for any method.
import ./count { Count, Round }
import ./figures
import ./ranking
import ./table_steps { Cell, Step, numbers }

// How many divisors it takes to reach a quotient without a seat in every column.
pub fn deciding_divisors(count: Count, round: Round) -> Int {
  most = count.split(round).shares.map(share => Int(share.seats)).max() else 0
  min(most + 1, count.most_seats(round))
}

pub fn steps(count: Count, round: Round, divisors: Int) -> List<Step> {
  split = count.split(round)
  var all: List<Step> = [numbers("Votes", split.shares.map(share => Int(share.votes)))]
  for held in 0..divisors {
    cells = List.filled_by(split.shares.size, at => {
      Cell.quotient(
        split.method.quotient(split.shares[at].votes, held),
        ranking.fate(count, round, at, held),
      )
    })

    all.push(Step { label: "÷ {figures.from_tenths(split.method.divisor(held))}", cells })
  }

  all.push(numbers("Seats awarded", split.shares.map(share => Int(share.seats))))
  all
}
