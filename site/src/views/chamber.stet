import ../rules/seating { Seat }
import ../rules/tally { Tally }
import ./hemicycle { Hemicycle }
import ./other_rules { OtherRules }
import ./paint { Name }

pub view Chamber(tally: Tally, lit: List<Seat>?) {
  count = tally.count

  <section class="part" aria-labelledby="chamber-title">
    <h2 id="chamber-title">"The chamber"</h2>
    <Hemicycle tally={tally} lit={lit}/>
    <ul class="legend">
      for at in tally.positions() key tally.party(at).number {
        party = tally.party(at)
        <li>
          <Name name={party.name} colors={[party.color]}/>
          <b>" {tally.seats_text(at)}"</b>
        </li>
      }
    </ul>
    <p class="balance">
      "{count.awarded()} awarded + {count.open()} awaiting a tie-break = {count.election.seats} available"
    </p>
    <OtherRules tally={tally}/>
  </section>
}
