import fields
import extra/data_table
import widgets/tabs
import ../rules/count { Round }
import ../rules/figures
import ../rules/ranking { Fate }
import ../rules/rounds
import ../rules/tally { Tally }
import ./paint { Name }
import ./tables { one_page }

data Line { rank: Text, contender: Size, division: Text, quotient: Text, fate: Fate }
Line is fields.Fields

// A longer ranking starts folded, since it's the end that decides.
const unfolded_lines = 18

pub view RankedQuotients(tally: Tally, on.point: (Round, Size)?) {
  var chosen = Round.among
  live all_rounds = rounds.all(tally)

  // The chosen alliance may have been dissolved since.
  live round = if @all_rounds.has(@chosen) { @chosen } else { :among }

  <section class="part ranking" aria-labelledby="ranking-title">
    <h2 id="ranking-title">"Ranked quotients"</h2>
    <tabs.Tabs
      id="rounds"
      aria-label="Rounds"
      items={@all_rounds}
      selected={@round}
      on.select={@chosen = value}
    >
      view label(round) { {rounds.title(tally, round)} }
    </tabs.Tabs>
    <tabs.Panel id="rounds" on.pointerleave={on.point(none)}>
      <Ranking tally={tally} round={@round} on.point={on.point((@round, value))}/>
    </tabs.Panel>
  </section>
}

view Ranking(tally: Tally, round: Round, on.point: Size) {
  var is_unfolded = false
  live all_lines = lines(tally, round)
  live folded = if @is_unfolded { 0 } else { foldable(@all_lines) }
  live columns = [
    data_table.column("rank", "#", sortable: false, numeric: true),
    data_table.column("name", "For", has_data: false),
    data_table.column("division", "Division", sortable: false, numeric: true),
    data_table.column("quotient", "Quotient", sortable: false, numeric: true),
    data_table.column("fate", "Seat", sortable: false),
  ]
  live table = data_table.table(
    @all_lines[@folded..].list(),
    line => "{line.contender} {line.division}",
    @columns,
    query: one_page,
  )

  if foldable(@all_lines) > 0 {
    <button class="link small" on.click={@is_unfolded = not @is_unfolded}>
      if @is_unfolded {
        "Show only the last seats"
      } else {
        "Show {figures.counted(@folded, "higher quotient")}"
      }
    </button>
  }
  <data_table.Table
    table={@table}
    label={rounds.title(tally, round)}
    cards={false}
    class="figures"
    empty="None of these lists has a vote."
  >
    view row(index, row) {
      <data_table.TableRow
        table={@table}
        index={index}
        row={row}
        class="rank-{row.record.fate.name}"
        on.pointerenter={on.point(row.record.contender)}
      >
        view cell(line, field) {
          match field {
            "name" => {
              contender = rounds.contender(tally, round, line.contender)
              <Name name={contender.name} colors={contender.colors}/>
            }
            "fate" => "{fate_label(line.fate)}"
            else => "{@table.cell_text(line, field)}"
          }
        }
      </data_table.TableRow>
    }
  </data_table.Table>
}

table fate_label(fate: Fate) -> Str {
  :won    => "won"
  :tied   => "tied"
  :missed => "–"
}

// Only winners are folded away, so a tie is always in sight.
fn foldable(all: [Line]) -> Int {
  (all.size - unfolded_lines).clamp(0, all.count(line => line.fate == :won))
}

fn lines(tally: Tally, round: Round) -> List<Line> {
  ranked = ranking.ranked(tally.count, round)
  places = figures.places_to_tell_apart(ranked.map(it => it.quotient))
  ranked.map(it => {
    is_shared = ranked.count(other => other.rank == it.rank) > 1
    Line {
      rank: if is_shared { "={it.rank}" } else { "{it.rank}" },
      contender: it.contender,
      division: figures.division(it.quotient),
      quotient: figures.decimal(it.quotient, places),
      fate: it.fate,
    }
  })
}
