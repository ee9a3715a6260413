import icons { Icon }
import ../desk
import ../rules/council { Council }
import ../rules/figures
import ../rules/quorum_line
import ../rules/second_verdict
import ../rules/verdict { Verdict }
import ../rules/warnings { Warning }

pub view Summary(council: Council) {
  tally = council.tally
  election = tally.count.election

  <section class="part" aria-labelledby="result-title" tabindex="-1">
    <hgroup>
      <h2 id="result-title">
        if desk.current.title.is_blank() { "The result" } else { {desk.current.title} }
      </h2>
      <p class="note totals">
        "{figures.counted(election.seats, "seat")} · {figures.counted(tally.total_votes(), "vote")} · {election.method.title}"
      </p>
    </hgroup>
    <WarningList all={warnings.all(desk.current, council)}/>
    <VerdictBox verdict={Verdict(tally)}/>
    if second_verdict.of(council) is some(second) { <VerdictBox verdict={second}/> }
    if quorum_line.of(tally) is some(line) { <p class="quorum">{line}</p> }
  </section>
}

// A warning with a button is keyed by its list, so that a double click can't reach the next one's.
view WarningList(all: List<Warning>) {
  if not all.is_empty() {
    <ul class="alert warning">
      for i, warning in all key (warning.typed_row is none, warning.typed_row else i) {
        if warning.typed_row is some(row) {
          <MismatchWarning row={row} text={warning.text}/>
        } else {
          <li>{warning.text}</li>
        }
      }
    </ul>
  }
}

view MismatchWarning(row: Size, text: Str) {
  <li class="mismatch">
    <span id="mismatch-{row}">{text}</span>
    <button
      class="small"
      aria-describedby="mismatch-{row}"
      on.click={desk.change(it => it.entries[row].votes = "")}
    >
      "Clear the typed figure"
    </button>
  </li>
}

view VerdictBox(verdict: Verdict) {
  <div class="verdict is-{verdict.firmness.name}" role="status">
    match verdict.firmness {
      :tied => <Icon name={icons.scale}/>
      :provisional => <Icon name={icons.circle_dashed}/>
      :close => <Icon name={icons.triangle_alert}/>
      :clear => <Icon name={icons.circle_check}/>
    }
    <strong>{verdict.headline}</strong>
    <p>{verdict.details.join(" ")}</p>
  </div>
}
