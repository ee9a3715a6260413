// A round's arithmetic, laid out to be checked by hand. Each step is a line of a table, with a cell
// for each contender.
import ./figures
import ./quotient { Quotient }
import ./ranking { Fate }

pub type Cell = number(Int) | quotient(Quotient, Fate)

pub data Step { label: Text, cells: List<Cell> }

pub fn numbers(label: Str, values: [Int]) -> Step {
  Step { label, cells: values.map(value => Cell.number(value)) }
}

pub fn decimal_places(steps: [Step]) -> Int {
  var all = List<Quotient>()
  for step in steps {
    for cell in step.cells {
      if cell is :quotient(value, _) { all.push(value) }
    }
  }

  all.sort_with((a, b) => a.beats(b))
  figures.places_to_tell_apart(all)
}
