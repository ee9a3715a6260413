import fields
import extra/data_table
import ../rules/count { Position }
import ../rules/figures
import ../rules/margin { votes_to_gain, votes_to_lose }
import ../rules/sheet { Color }
import ../rules/tally { Tally }
import ../rules/verdict { small_error }
import ./paint { Name }
import ./recount_dialog { RecountDialog, Trial }
import ./tables { one_page }

data Line {
  number: Int,
  name: Text,
  color: Color,
  votes: Int,
  seats: Int,
  seats_text: Text,
  is_below_quorum: Bool,
  loss: Int?,
  gain: Int?,
}

Line is fields.Fields

pub view Margins(tally: Tally) {
  var query = one_page

  // A trial is kept with its tally, since it's out of date once another tab changes that.
  var tried: (Tally, Trial)? = none
  live lines = tally.positions().map(at => line_for(tally, at))
  live widest = @lines.map(line => max(line.gain else 1, line.loss else 1)).max() else 1
  live small = small_error(tally)
  live columns = [
    data_table.column("name", "List"),
    data_table.column("votes", "Votes"),
    data_table.column("share", "Share", numeric: true, has_data: false),
    data_table.column("seats", "Seats"),
    data_table.column("loss", "To lose a seat"),
    data_table.column("gain", "To gain a seat"),
  ]
  live table =
    data_table.table(@lines, line => "{line.number}", @columns, @query, on.query: @query = value)

  task forget_trial {
    restart on tally

    @tried = none
  }

  fn try_out(line: Line, change: Int) {
    @tried = (tally, Trial { row: line.number - 1, name: line.name, votes: line.votes, change })
  }

  <section class="part margins" aria-labelledby="margins-title">
    <h2 id="margins-title">"Margins"</h2>
    <data_table.Table table={@table} label="Margins" cards={false} class="figures">
      view cell(line, field) {
        match field {
          "name" => {
            <Name name={line.name} colors={[line.color]}/>
            if line.is_below_quorum {
              <span class="below-quorum">
                <span class="share">" {figures.percent(line.votes, tally.total_votes())}"</span>
                " " <span>"below the quorum"</span>
              </span>
            }
          }
          "votes" => "{figures.whole(line.votes)}"
          "share" => "{figures.percent(line.votes, tally.total_votes())}"
          "seats" => <b>{line.seats_text}</b>
          "loss" if line.loss is none => <span class="muted">"has none"</span>
          "gain" if line.seats == tally.count.election.seats => <span class="muted">"has all"</span>
          "gain" if line.gain is none => <span class="muted">"out of reach"</span>
          else => {
            margin = if field == "gain" { line.gain } else { line.loss.map(votes => -votes) }
            if margin is some(change) {
              <Margin
                name={line.name}
                change={change}
                widest={@widest}
                small={@small}
                on.pick={try_out(line, change)}
              />
            }
          }
        }
      }
    </data_table.Table>
    <p class="note">
      "Press a margin to see the recount. It changes that list’s votes and no other’s. A gain wins "
      "a seat outright, and a loss either costs one or leaves it to a tie-break. Margins of up to "
      "{figures.counted(@small, "vote")} are marked as close. That’s 0.1% of the votes, or three "
      "ballots on the wrong pile if that’s more."
      if tally.count.election.quorum > 0 {
        " The quorum moves with the total of the votes, and each margin allows for that."
      }
      if tally.has_candidates() {
        " A gain is won by adding it to the list’s additional votes, or to any of its candidates."
      }
    </p>
  </section>
  if @tried is some((seen, trial)) and seen == tally {
    <RecountDialog tally={tally} trial={trial} on.close={@tried = none}/>
  }
}

view Margin(name: Str, change: Int, widest: Int, small: Int, on.pick) {
  <span class="margin" class.is-close={change.abs() <= small}>
    <button
      class="plain amount"
      aria-label="Try {figures.signed(change)} for {name}"
      on.click={on.pick()}
    >
      {figures.signed(change)}
    </button>
    <span class="track">
      <span class="bar" style.width="{100 * change.abs() / widest}%"></span>
    </span>
  </span>
}

fn line_for(tally: Tally, at: Position) -> Line {
  party = tally.party(at)
  Line {
    number: party.number,
    name: party.name,
    color: party.color,
    votes: party.votes,
    seats: tally.count.seats(at),
    seats_text: tally.seats_text(at),
    is_below_quorum: tally.count.election.shuts_out(at.bloc),
    loss: votes_to_lose(tally.count, at),
    gain: votes_to_gain(tally.count, at),
  }
}
