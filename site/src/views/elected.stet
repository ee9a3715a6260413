import fields
import extra/data_table
import ../rules/council { Council }
import ../rules/figures
import ../rules/slate { Slate, Standing }
import ./paint { Name }
import ./tables { one_page }

pub view Elected(council: Council) {
  <section class="part" aria-labelledby="elected-title">
    <h2 id="elected-title">"Who is elected"</h2>
    <p class="account">{council.line()}</p>
    <div class="slates">
      for slate in council.slates key slate.party.number {
        if slate.placings.is_empty() { continue }
        <SlateTable slate={slate} seats={council.tally.seats_text(slate.at)}/>
      }
    </div>
  </section>
}

data Line { row: Int, rank: Int, name: Text, votes: Int, standing: Standing }
Line is fields.Fields

view SlateTable(slate: Slate, seats: Str) {
  live party = slate.party
  live lines = slate.ranked().map(it => Line {
    row: it.row,
    rank: it.rank,
    name: it.name,
    votes: it.votes,
    standing: it.standing,
  })

  live columns = [
    data_table.column("rank", "Rank", sortable: false),
    data_table.column("name", "Candidate", sortable: false),
    data_table.column("votes", "Votes", sortable: false),
    data_table.column("standing", "Standing", sortable: false),
  ]
  live table = data_table.table(@lines, line => "{line.row}", @columns, query: one_page)

  <div class="slate slate-{@party.number}">
    <h3>
      <Name name={@party.name} colors={[@party.color]}/>
      <span class="muted">" · {seats} {figures.noun_after(seats, "seat")}"</span>
    </h3>
    <p class="note">
      "{figures.whole(@party.votes - @party.additional_votes)} for candidates + "
      "{figures.whole(@party.additional_votes)} additional = {figures.counted(@party.votes, "party vote")}"
    </p>
    <data_table.Table
      table={@table}
      label="Candidates of {@party.name}"
      cards={false}
      class="figures"
    >
      view cell(line, field) {
        match field {
          "rank" => "{line.rank}"
          "name" => <span class="person">{line.name}</span>
          "votes" => "{figures.whole(line.votes)}"
          else => <span class="is-{line.standing.name}">{line.standing.title}</span>
        }
      }
    </data_table.Table>
  </div>
}
