import ../rules/count { Round }
import ../rules/figures
import ../rules/rounds
import ../rules/tally { Tally }
import ../rules/working
import ./step_table { StepTable }

pub view EveryQuotient(tally: Tally) {
  var shows_all = false

  <section class="part working" aria-labelledby="working-title">
    <h2 id="working-title">"Every quotient"</h2>
    <label>
      <input type="checkbox" role="switch" checked={edit @shows_all}/>
      "Keep dividing, once for every seat"
    </label>
    <div class="rounds">
      for i, round in rounds.all(tally) key i {
        split = tally.count.split(round)
        divisors = if @shows_all { Int(split.seats) } else { working.deciding_divisors(split) }
        <div class="round" class.is-wide={round == :among or split.shares.size > 3}>
          <Heading tally={tally} round={round}/>
          <StepTable tally={tally} round={round} steps={working.quotient_table(split, divisors)}/>
        </div>
      }
    </div>
  </section>
}

view Heading(tally: Tally, round: Round) {
  <h3>
    {rounds.title(tally, round)}
    <span class="muted">
      " · {figures.counted(tally.count.split(round).seats, "seat")}"
      if round is :within(bloc) and tally.count.among.is_tied(bloc) { ", and it ties for one more" }
    </span>
  </h3>
}
