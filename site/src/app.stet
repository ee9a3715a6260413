import icons { Icon }
import site
import widgets/tooltips
import ./desk
import ./rules/figures
import ./rules/count { Round }
import ./rules/seating
import ./rules/tally { Tally, warnings }
import ./views/chamber { Chamber }
import ./views/entry_form { EntryForm }
import ./views/ranked_quotients { RankedQuotients }

const config = site.Config { base: "./" }

view Page() {
  <div class="page">
    <header class="masthead">
      <hgroup>
        <h1>"Votes into council seats"</h1>
        <p>"An independent check of a proportional election. Your figures stay in this browser."</p>
      </hgroup>
    </header>
    <main>
      <div class="inputs"><EntryForm/></div>
      <div class="results">
        match desk.reading {
          :counted(tally) => <Results tally={tally}/>
          :stopped(obstacle) => <div class="empty" role="status">
            <Icon name={icons.vote}/><p>{obstacle.advice()}</p>
          </div>
        }
      </div>
    </main>
    <tooltips.Tooltips/>
  </div>
}

view Results(tally: Tally) {
  // The round and the contender whose quotient the pointer is on.
  var pointed: (Round, Size)? = none
  live lit = @pointed.map(((round, contender)) => seating.seats_won(tally.count, round, contender))

  election = tally.count.election

  <section class="part" aria-labelledby="result-title">
    <hgroup>
      <h2 id="result-title">
        if desk.current.title.is_blank() { "The result" } else { {desk.current.title} }
      </h2>
      <p class="note totals">
        "{figures.counted(election.seats, "seat")} · {figures.counted(tally.total_votes(), "vote")} · {election.method.title}"
      </p>
    </hgroup>
    for warning in warnings(desk.current) { <p class="alert warning">{warning}</p> }
  </section>
  <div class="side-by-side">
    <Chamber tally={tally} lit={@lit}/>
    <RankedQuotients tally={tally} on.point={@pointed = value}/>
  </div>
}
