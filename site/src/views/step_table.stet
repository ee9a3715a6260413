import fields
import extra/data_table
import ../rules/count { Round }
import ../rules/figures
import ../rules/rounds
import ../rules/split { Split }
import ../rules/table_steps { Cell, Step }
import ../rules/tally { Tally }
import ./tables { one_page }

data Line { step: Size, label: Text }
Line is fields.Fields

// Paper can't scroll, so the contenders that don't fit go on in another table. Beside its label, a
// printed line has room for this many characters.
const line_length = 91
const max_columns = 7

fn columns_that_fit(split: Split, places: Int) -> Int {
  most = split.shares.map(share => Int(share.votes)).max() else 0

  // The other five are for the point, the mark and the space between columns.
  column_length = figures.whole(most).char_count() + places + 5
  min(line_length / column_length, max_columns)
}

pub view StepTable(tally: Tally, round: Round, steps: List<Step>) {
  live places = table_steps.decimal_places(steps)
  live all = rounds.entrants(tally, round)
  live tables = @all.size.ceil_div(columns_that_fit(tally.count.split(round), @places))
  live width = @all.size.ceil_div(@tables)

  for i, contenders in @all.chunks(@width).map(part => part.list()) key i {
    <Columns tally={tally} round={round} steps={steps} contenders={contenders} places={@places}/>
  }
}

// A contender's column is named by its position.
view Columns(tally: Tally, round: Round, steps: List<Step>, contenders: List<Size>, places: Int) {
  live lines = List.filled_by(steps.size, step => Line { step, label: steps[step].label })
  live columns = columns_for(tally, round, contenders)
  live table = data_table.table(@lines, line => line.label, @columns, query: one_page)

  <data_table.Table
    table={@table}
    label="Working: {rounds.title(tally, round)}"
    cards={false}
    class="figures pin-first steps"
  >
    view cell(line, field) {
      if field.to_int() is some(at) {
        <Figure cell={steps[line.step].cells[at]} places={places}/>
      } else {
        "{line.label}"
      }
    }
  </data_table.Table>
}

view Figure(cell: Cell, places: Int) {
  match cell {
    :number(value) => <b>{figures.whole(value)}</b>
    :quotient(value, fate) => <span class="is-{fate.name}">
      if fate == :won { "✓ " } else if fate == :tied { "tie " }
      {figures.decimal(value, places)}
    </span>
  }
}

fn columns_for(tally: Tally, round: Round, contenders: [Size]) -> List<data_table.Column> {
  var columns: List<data_table.Column> = [data_table.column("label", "Step", sortable: false)]
  for at in contenders {
    name = rounds.contender(tally, round, at).name
    columns.push(data_table.column("{at}", name, numeric: true, has_data: false))
  }

  columns
}
