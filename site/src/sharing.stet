// A link carries the whole sheet after its #, which a browser doesn't send to any server.
import browser
import codec
import json
import router
import widgets/dialog
import widgets/toasts
import ./desk
import ./recovery
import ./replacing
import ./rules/sheet { Sheet }
import ./saving

const marker = "count="

// The sheet from a link, while the page asks whether to open it.
var offered: Sheet? = none

pub action copy_link() {
  skip if running

  address = Window.address()
  link = "{window.origin}{address.cut('#').0}#{marker}{codec.base64_url(json.encode(desk.current))}"
  if await Clipboard.write(link) {
    toasts.show("A link with these figures is copied.", kind: :success)
  } else {
    toasts.show("This browser wouldn’t copy the link.", kind: :error)
  }
}

task open_link {
  restart on router.fragment()

  fragment = router.fragment()
  code = fragment.strip_prefix(marker) else return
  if decode(code) is some(shared) {
    // After a crash, the sheet may not be the latest yet, and saving over it could lose that.
    await recovery.allow_time()
    present(shared)
  } else {
    toasts.show("That link is damaged, so its count wasn’t opened.", kind: :error, duration: 0s)
  }

  // Otherwise a reload would bring the link's figures back over any later changes.
  router.replace("#")
}

// Shows or offers a link's figures, and does so again if a late recovery takes their place. This is
// an action so that it outlasts `open_link`, which starts over once it has cleared the address.
action present(shared: Sheet) {
  restart if running

  accept_or_offer(shared)
  if await recovery.replaces_sheet() { accept_or_offer(shared) }
}

fn accept_or_offer(shared: Sheet) {
  if replacing.would_lose_work(shared) { @offered = shared } else { accept(shared) }
}

// `dialog.confirm` won't do here, since it's declined when a link is opened in the same tab.
pub view LinkQuestion() {
  shared = @offered else return

  <dialog.AlertDialog class="confirm" aria-labelledby="link-question" on.close={@offered = none}>
    <h2 id="link-question">"Open the count in this link?"</h2>
    <p>{replacing.warning}</p>
    <div class="confirm-buttons">
      <button on.click={@offered = none}>"Keep mine"</button>
      <button class="primary" on.click={accept(shared)}>"Replace"</button>
    </div>
  </dialog.AlertDialog>
}

fn accept(shared: Sheet) {
  // The change ends the page's own notice, which may not have been seen yet.
  if saving.is_lost {
    message = "Your saved count couldn’t be read. These figures are from the link."
    toasts.show(message, kind: :error, duration: 0s)
  }

  desk.change(it => it = shared)
  @offered = none
}

fn decode(code: Str) -> Sheet? {
  bytes = try codec.from_base64(code)
  json.try_decode<Sheet>(try bytes.utf8())
}
