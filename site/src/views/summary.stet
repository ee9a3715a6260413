import icons { Icon }
import ../desk
import ../rules/council { Council }
import ../rules/figures
import ../rules/mismatch { Mismatch, mismatches }
import ../rules/quorum_line
import ../rules/second_verdict
import ../rules/tally { warnings }
import ../rules/verdict { Verdict }

pub view Summary(council: Council) {
  tally = council.tally
  election = tally.count.election
  slips = warnings(desk.current) + council.vacancy_warnings()
  mismatched = mismatches(desk.current)

  <section class="part" aria-labelledby="result-title" tabindex="-1">
    <hgroup>
      <h2 id="result-title">
        if desk.current.title.is_blank() { "The result" } else { {desk.current.title} }
      </h2>
      <p class="note totals">
        "{figures.counted(election.seats, "seat")} · {figures.counted(tally.total_votes(), "vote")} · {election.method.title}"
      </p>
    </hgroup>
    if not (mismatched.is_empty() and slips.is_empty()) {
      <ul class="alert warning">
        for found in mismatched { <MismatchWarning found={found}/> }
        for i, slip in slips key i { <li>{slip}</li> }
      </ul>
    }
    <VerdictBox verdict={Verdict(tally)}/>
    if second_verdict.of(council) is some(second) { <VerdictBox verdict={second}/> }
    if quorum_line.of(tally) is some(line) { <p class="quorum">{line}</p> }
  </section>
}

view MismatchWarning(found: Mismatch) {
  <li class="mismatch">
    <span id="mismatch-{found.row}">{found.warning()}</span>
    <button
      class="small"
      aria-describedby="mismatch-{found.row}"
      on.click={desk.change(it => it.entries[found.row].votes = "")}
    >
      "Clear the typed figure"
    </button>
  </li>
}

view VerdictBox(verdict: Verdict) {
  <div class="verdict is-{verdict.firmness.name}" role="status">
    match verdict.firmness {
      :tied => <Icon name={icons.scale}/>
      :provisional => <Icon name={icons.circle_dashed}/>
      :close => <Icon name={icons.triangle_alert}/>
      :clear => <Icon name={icons.circle_check}/>
    }
    <strong>{verdict.headline}</strong>
    <p>{verdict.details.join(" ")}</p>
  </div>
}
