import widgets/dialog
import ../desk
import ../rules/paste { Refusal }
import ../rules/sheet { Entry }

pub view PasteDialog(row: Size, entry: Entry, on.close) {
  var text = ""
  var refusal: Refusal? = none

  fn add() {
    longer = paste.added_to(entry, @text) catch reason {
      @refusal = reason
      return
    }

    desk.change(it => it.entries[row] = longer)
    on.close()
  }

  <dialog.Dialog aria-labelledby="paste-title" on.close={on.close()}>
    <form on.submit={add()}>
      <hgroup>
        <h2 id="paste-title">"Paste candidates into {entry.name_in(row)}"</h2>
        <p>"Give each a name, and optionally a tab or a semicolon and the votes."</p>
      </hgroup>
      <label>
        "Candidates, one to a line"
        <textarea
          autofocus
          spellcheck="false"
          placeholder="Huber;600"
          value={edit @text}
          on.input={@refusal = none}
        ></textarea>
      </label>
      if @refusal is some(refusal) {
        <p class="alert danger" role="alert">{refusal.reason()}</p>
      }
      <footer>
        <button type="button" on.click={on.close()}>"Cancel"</button>
        <button class="primary">"Add them"</button>
      </footer>
    </form>
  </dialog.Dialog>
}
