import widgets/tabs
import ../rules/count { Round }
import ../rules/figures
import ../rules/quotient_table
import ../rules/rounds
import ../rules/swiss_worksheet
import ../rules/tally { Tally }
import ./step_table { StepTable }

table Layout | title: Str {
  deciding   | "Deciding quotients"
  complete   | "All divisors"
  on_paper   | "Swiss worksheet"
}

pub view EveryQuotient(tally: Tally) {
  var chosen = Layout.deciding
  live layouts =
    Layout.all.filter(it => it != :on_paper or tally.count.election.method == :hagenbach_bischoff)
  live layout = if @layouts.has(@chosen) { @chosen } else { :deciding }

  <section class="part working" aria-labelledby="working-title">
    <h2 id="working-title">"Every quotient"</h2>
    <tabs.Tabs
      id="layouts"
      aria-label="Layouts"
      items={@layouts}
      selected={@layout}
      on.select={@chosen = value}
    >
      view label(layout) { {layout.title} }
    </tabs.Tabs>
    <tabs.Panel id="layouts" class="rounds">
      for i, round in rounds.all(tally) key i {
        <Working tally={tally} round={round} layout={@layout}/>
      }
    </tabs.Panel>
  </section>
}

view Working(tally: Tally, round: Round, layout: Layout) {
  count = tally.count
  split = count.split(round)
  steps = match layout {
    :deciding => quotient_table.steps(count, round, quotient_table.deciding_divisors(count, round))
    :complete => quotient_table.steps(count, round, count.most_seats(round))
    :on_paper => swiss_worksheet.steps(split, may_gain_seat: count.may_gain_seat(round))
  }

  <div class="round" class.is-wide={round == :among or split.shares.size > 2}>
    <Heading tally={tally} round={round}/>
    if layout == :on_paper {
      <p class="note">
        "The distribution number is "
        <b>{figures.whole(swiss_worksheet.distribution_number(split))}</b>
        ", the next whole number above {figures.whole(split.total_votes())} ÷ {split.seats + 1}."
      </p>
    }
    <StepTable tally={tally} round={round} steps={steps}/>
  </div>
}

view Heading(tally: Tally, round: Round) {
  <h3>
    {rounds.title(tally, round)}
    <span class="muted">
      " · {figures.counted(tally.count.split(round).seats, "seat")}"
      if tally.count.may_gain_seat(round) { ", and it ties for one more" }
    </span>
  </h3>
}
