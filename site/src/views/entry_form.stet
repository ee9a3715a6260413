import icons { Icon }
import ../desk
import ../rules/figures { read_seats }
import ../rules/quorum { read_quorum }
import ../rules/quotient { Method, Votes }
import ../rules/sheet { Color, Entry, letter }
import ../rules/tally { read_party }
import ../undoing
import ./candidate_form { CandidateForm }

table about(method: Method) -> Str {
  :hagenbach_bischoff    => "Divides by 1, 2, 3… It’s the usual Swiss method, and gives the same seats as D’Hondt."
  :sainte_lague          => "Divides by 1, 3, 5… It favors neither large lists nor small ones."
  :modified_sainte_lague => "Divides by 1.4, 3, 5… That makes a first seat harder to win."
}

pub view EntryForm() {
  live seats = desk.current.seats

  fn add_list() {
    desk.change(it => it.add_list())
    Window.focus("name-{desk.current.entries.size}")
  }

  <section class="part" aria-labelledby="entry-title" on.focusout={undoing.end_typing()}>
    <h2 id="entry-title">"The count"</h2>
    <label>
      "Election"
      <input
        id="title"
        value={desk.current.title}
        placeholder="Commune and date"
        on.input={desk.type_in(:title, value)}
      />
    </label>
    <div class="settings">
      <label>
        "Seats to fill"
        <input
          id="seats"
          inputmode="numeric"
          autocomplete="off"
          aria-invalid={not @seats.is_blank() and read_seats(@seats) is none}
          value={@seats}
          on.input={desk.type_in(:seats, value)}
        />
      </label>
      <label>
        "Quorum in %"
        <input
          id="quorum"
          inputmode="decimal"
          autocomplete="off"
          placeholder="None"
          aria-invalid={read_quorum(desk.current.quorum) is none}
          value={desk.current.quorum}
          on.input={desk.type_in(:quorum, value)}
        />
      </label>
      <label class="method">
        "Method"
        <select value={desk.current.method} on.change={desk.change(it => it.method = value)}>
          for method in Method.all { <option value={method.name}>{method.title}</option> }
        </select>
      </label>
    </div>
    <p class="note">{about(desk.current.method)}</p>
    <div class="entries" tabindex="-1">
      <div class="entry heads" aria-hidden="true">
        <span>"List"</span><span>"Votes"</span><span>"Alliance"</span>
      </div>
      for row, entry in desk.current.entries key row { <EntryRow row={row} entry={entry}/> }
    </div>
    <button disabled={desk.current.is_full()} on.click={add_list()}>
      <Icon name={icons.plus}/>"Add a list"
    </button>
    <p class="note">
      "Enter each list’s party votes, which are its candidates’ votes plus its additional votes. "
      "Or enter those under Candidates, to see who is elected. "
      "Lists with the same letter are allied."
    </p>
  </section>
}

view EntryRow(row: Size, entry: Entry) {
  live number = row + 1
  live has_candidates = not entry.candidates.is_empty()
  live votes: Votes? = some(read_party(entry, row).votes) catch _ { none }
  live sum = @votes.map(it => figures.whole(it)) else "?"

  fn pick_color(text: Str) {
    digits = text.strip_prefix("#") else return
    color = digits.parse_digits(16) else return
    desk.change(it => it.entries[row].color = color)
  }

  fn remove() {
    desk.change(it => { _ = it.entries.remove(row) })
    if row < desk.current.entries.size { Window.focus("remove-{@number}") }
  }

  <div class="entry">
    <span class="list-number">"{@number}"</span>
    <input
      type="color"
      aria-label="Color of list {@number}"
      value="#{entry.color.hex(6)}"
      on.change={pick_color(value)}
    />
    <input
      id="name-{@number}"
      aria-label="Name of list {@number}"
      placeholder="List {@number}"
      autocomplete="off"
      value={entry.name}
      on.input={desk.type_in(:list_name(row), value)}
    />
    <input
      class="votes"
      aria-label="Votes for list {@number}"
      aria-invalid={@votes is none}
      readonly={@has_candidates}
      inputmode="numeric"
      autocomplete="off"
      value={if @has_candidates { @sum } else { entry.votes }}
      on.input={desk.type_in(:list_votes(row), value)}
    />
    <select
      aria-label="Alliance of list {@number}"
      value={entry.alliance}
      on.change={desk.change(it => it.entries[row].alliance = value)}
    >
      <option value="">"–"</option>
      for alliance in desk.current.alliance_choices() {
        <option value="{alliance}">"{letter(alliance)}"</option>
      }
    </select>
    // A removal moves the next list into this row. The key makes its cross a new control, so that
    // the rest of a double click is dropped.
    <button
      key={desk.current.entries.size}
      id="remove-{@number}"
      class="ghost icon small"
      aria-label="Remove list {@number}"
      on.click={remove()}
    >
      <Icon name={icons.x}/>
    </button>
  </div>
  <CandidateForm row={row} entry={entry} has_mistake={@has_candidates and @votes is none}/>
}
