// A list's candidates and additional votes, which fold away under its row.
import icons { Icon }
import ../desk
import ../rules/figures { read_votes }
import ../rules/sheet { CandidateEntry, Entry }
import ./paste_dialog { PasteDialog }

pub view CandidateForm(row: Size, entry: Entry, has_mistake: Bool) {
  var is_open = false
  var is_pasting = false
  live list = row + 1
  live size = entry.candidates.size

  // A figure that withholds the result is brought into view.
  task reveal_mistake {
    restart on has_mistake

    if has_mistake { @is_open = true }
  }

  fn add_candidate() {
    desk.change(it => it.entries[row].add_candidate())
    Window.focus("candidate-{@list}-{desk.current.entries[row].candidates.size}")
  }

  <button
    class="plain fold"
    aria-label="Candidates of list {@list}"
    aria-expanded={@is_open}
    on.click={@is_open = not @is_open}
  >
    <Icon name={if @is_open { icons.chevron_down } else { icons.chevron_right }}/>
    if @size == 0 { "Candidates" } else { {figures.counted(@size, "candidate")} }
  </button>
  if @is_open {
    <div class="candidates" role="group" aria-label="Figures of list {@list}" tabindex="-1">
      for at, candidate in entry.candidates key at {
        <CandidateRow row={row} at={at} candidate={candidate} size={@size}/>
      }
      if @size > 0 {
        <label class="candidate additional">
          <span>"Additional votes"</span>
          <input
            id="figure-{@list}-{@size + 1}"
            class="figure"
            aria-label="Additional votes for list {@list}"
            aria-invalid={read_votes(entry.additional_votes) is none}
            inputmode="numeric"
            autocomplete="off"
            value={entry.additional_votes}
            on.input={desk.type_in(:additional_votes(row), value)}
          />
        </label>
      }
      <div class="row actions">
        <button
          class="small"
          aria-label="Add a candidate to list {@list}"
          disabled={entry.room() == 0}
          on.click={add_candidate()}
        >
          <Icon name={icons.plus}/>"Add a candidate"
        </button>
        <button
          class="small"
          aria-label="Paste candidates into list {@list}"
          on.click={@is_pasting = true}
        >
          <Icon name={icons.clipboard_paste}/>"Paste…"
        </button>
      </div>
    </div>
  }
  if @is_pasting {
    <PasteDialog row={row} entry={entry} on.close={@is_pasting = false}/>
  }
}

// Enter goes from a name to its votes, and from there down the column of figures.
view CandidateRow(row: Size, at: Size, candidate: CandidateEntry, size: Size) {
  live list = row + 1
  live number = at + 1
  live whose = "candidate {@number} of list {@list}"

  fn remove() {
    desk.change(it => { _ = it.entries[row].candidates.remove(at) })
    if at < desk.current.entries[row].candidates.size { Window.focus("remove-{@list}-{@number}") }
  }

  <div class="candidate">
    <span class="row-number">"{@number}"</span>
    <input
      id="candidate-{@list}-{@number}"
      aria-label="Name of {@whose}"
      placeholder="Candidate {@number}"
      autocomplete="off"
      enterkeyhint="next"
      value={candidate.name}
      on.input={desk.type_in(:candidate_name(row, at), value)}
      on.keydown.enter={Window.focus("figure-{@list}-{@number}")}
    />
    <input
      id="figure-{@list}-{@number}"
      class="figure"
      aria-label="Votes for {@whose}"
      aria-invalid={read_votes(candidate.votes) is none}
      inputmode="numeric"
      autocomplete="off"
      enterkeyhint="next"
      value={candidate.votes}
      on.input={desk.type_in(:candidate_votes(row, at), value)}
      on.keydown.enter={Window.focus("figure-{@list}-{@number + 1}")}
    />
    // As with a list's cross, the key drops the rest of a double click.
    <button
      key={size}
      id="remove-{@list}-{@number}"
      class="ghost icon small"
      aria-label="Remove {@whose}"
      on.click={remove()}
    >
      <Icon name={icons.x}/>
    </button>
  </div>
}
