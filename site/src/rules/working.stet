// A round's arithmetic, laid out to be checked by hand, with a column for each contender.
import ./count { Count, Round }
import ./figures
import ./quotient { Quotient }
import ./ranking { Fate }

pub type Cell = number(Int) | quotient(Quotient, Fate)

pub data Step { label: Text, cells: List<Cell> }

pub fn numbers(label: Str, values: [Int]) -> Step {
  Step { label, cells: values.map(value => Cell.number(value)) }
}

// How many divisors it takes to reach a quotient without a seat in every column.
pub fn deciding_divisors(count: Count, round: Round) -> Int {
  most = count.split(round).shares.map(share => Int(share.seats)).max() else 0
  min(most + 1, count.most_seats(round))
}

pub fn quotient_table(count: Count, round: Round, divisors: Int) -> List<Step> {
  split = count.split(round)
  var steps: List<Step> = [numbers("Votes", split.shares.map(share => Int(share.votes)))]
  for held in 0..divisors {
    cells = List.filled_by(split.shares.size, at => {
      Cell.quotient(
        split.method.quotient(split.shares[at].votes, held),
        ranking.fate(count, round, at, held),
      )
    })

    steps.push(Step { label: "÷ {figures.divisor(split.method.divisor(held))}", cells })
  }

  steps.push(numbers("Seats awarded", split.shares.map(share => Int(share.seats))))
  steps
}

pub fn decimal_places(steps: [Step]) -> Int {
  var all = List<Quotient>()
  for step in steps {
    for cell in step.cells {
      if cell is :quotient(value, _) { all.push(value) }
    }
  }

  all.sort_with((a, b) => a.beats(b))
  figures.places_to_tell_apart(all)
}
