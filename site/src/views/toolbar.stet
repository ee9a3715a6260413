import icons { Icon }
import widgets/menus
import ../desk
import ../examples { Example }
import ../replacing
import ../rules/sheet { Sheet }
import ../sharing
import ../undoing

action start_new_count() {
  skip if running

  if await replacing.replace_with(Sheet.blank(), "Start a new count?") { Window.focus("title") }
}

action open_example(example: Example) {
  skip if running

  _ = await replacing.replace_with(example.sheet(), "Open this example?")
}

pub view Toolbar() {
  <div class="row toolbar">
    <button
      class="ghost icon"
      aria-label="Undo"
      data-tip="Undo"
      disabled={not undoing.can_undo}
      on.click={desk.step_back()}
    >
      <Icon name={icons.undo_2}/>
    </button>
    <button
      class="ghost icon"
      aria-label="Redo"
      data-tip="Redo"
      disabled={not undoing.can_redo}
      on.click={desk.step_forward()}
    >
      <Icon name={icons.redo_2}/>
    </button>
    <button class="ghost" aria-label="Copy link" on.click={sharing.copy_link()}>
      <Icon name={icons.link}/><span class="wide-only">"Copy link"</span>
    </button>
    <button
      class="ghost wide-only"
      disabled={desk.reading is :stopped(_)}
      on.click={Window.print()}
    >
      <Icon name={icons.printer}/>"Print"
    </button>
    <menus.Menu class="ghost">
      view label() { "Examples" <Icon name={icons.chevron_down}/> }
      for example in Example.all {
        <menus.MenuItem on.click={open_example(example)}>{example.title}</menus.MenuItem>
      }
    </menus.Menu>
    <button class="primary" on.click={start_new_count()}>"New count"</button>
  </div>
}
