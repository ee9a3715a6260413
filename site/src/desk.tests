import json
import test_tabs { BrowserTab, css, open_tab, wait }
import ./steps {
  elected, five_seats, legend, link_to, move_to_chromium, open_count, open_sheet, seats_with_quorum,
  seats_without_quorum, thirty_seats,
}
import ./examples { Example }

with test_tabs

// Shows which area the sheet is read from. A crash can undo the latest saves in all but `:unsent`,
// which the browser gets back. Only the scripts in test/ try a crash and that recovery.
fn reload_with_only_unsent(tab: BrowserTab) {
  for area in [test_tabs.TabStorageArea.local, :device, :session, :tab] {
    for key in tab.stored_keys(area) { tab.store(area, key, none, is_heard: false) }
  }

  tab.reload()
}

test "a correction is saved in the area that's safe from a crash" {
  tab = open_tab("/")
  tab.type("Votes for list 5", "1157")
  reload_with_only_unsent(tab)
  expect tab.value("Votes for list 5") == "1157"
}

test "candidates and additional votes are saved in that area" {
  tab = open_sheet(five_seats())
  tab.click("Candidates of list 1")
  tab.type("Name of candidate 4 of list 1", "Dupont")
  tab.type("Votes for candidate 4 of list 1", "544")
  tab.type("Additional votes for list 1", "306")
  shown = elected(tab)
  reload_with_only_unsent(tab)
  expect elected(tab) == shown
    and shown.has("2’694 for candidates + 306 additional = 3’000 party votes")
  expect tab.is_visible("Close: Caduff leads Dupont by 6 votes for Nord’s last seat.")
}

test "a quorum outlasts a reload, and entering it is one step to undo" {
  tab = open_sheet(thirty_seats(""))
  for typed in ["1", "", "5"] { tab.type("Quorum in %", typed) }
  tab.click("Undo")
  expect tab.value("Quorum in %") == "" and legend(tab) == seats_without_quorum
  tab.click("Redo")
  tab.reload()
  expect tab.value("Quorum in %") == "5" and legend(tab) == seats_with_quorum
  for button in ["New count", "Replace"] { tab.click(button) }
  expect tab.value("Quorum in %") == ""
}

// Each way in which the sheet can be changed.
type Edit =
  | title
  | seats
  | method
  | quorum
  | name
  | votes
  | alliance
  | color
  | add
  | remove
  | undo
  | redo
  | new_count
  | example
  | link

fn make(tab: BrowserTab, change: Edit) {
  match change {
    :title => tab.type("Election", "Our commune")
    :seats => tab.type("Seats to fill", "9")
    :method => tab.type("Method", "Sainte-Laguë")
    :quorum => tab.type("Quorum in %", "7,5")
    :name => tab.type("Name of list 2", "Nord")
    :votes => tab.type("Votes for list 2", "18x")
    :alliance => tab.type("Alliance of list 2", "A")
    :color => {
      tab.type("Color of list 1", "#0fee99")
      tab.focus("Election")
    }
    :add => tab.click("Add a list")
    :remove => tab.click("Remove list 2")
    :undo => tab.click("Undo")
    :redo => for button in ["Undo", "Redo"] { tab.click(button) }
    :new_count => for button in ["New count", "Replace"] { tab.click(button) }
    :example => for button in ["Examples", "A tie in a village", "Replace"] { tab.click(button) }
    :link => {
      tab.visit(link_to(json.encode(Example.village_tie.sheet())))
      tab.click("Replace")
    }
  }
}

// All that the form holds, whether or not it can be counted.
fn form(tab: BrowserTab) -> List<Text> {
  var labels: List<Text> = ["Election", "Seats to fill", "Quorum in %", "Method"]
  for number in 1..=tab.count(css(".entry .votes")) {
    for field in ["Color of", "Name of", "Votes for", "Alliance of"] {
      labels.push("{field} list {number}")
    }
  }

  labels.map(label => tab.value(label))
}

test "every kind of change is saved in that area" {
  set_time_limit(120s)
  change = each(Edit.all)
  tab = open_count(2, [("Ost", 600, none), ("West", 190, none)])
  tab.type("Votes for list 1", "4000")
  make(tab, change)
  entered = form(tab)
  reload_with_only_unsent(tab)
  expect form(tab) == entered
}

const undo_and_redo_keys: List<(Text, Text)> = [
  ("ctrl+z", "ctrl+shift+z"),
  ("meta+z", "meta+shift+z"),
  ("ctrl+z", "ctrl+y"),
]

test "the keys undo and redo just the last change of any kind, wherever the focus is" {
  set_time_limit(120s)
  change = each(Edit.all.filter(it => it is not (:undo | :redo)))
  tab = open_count(2, [("Ost", 600, none), ("West", 190, none)])
  move_to_chromium(tab)
  tab.type("Votes for list 1", "4000")
  before = form(tab)
  make(tab, change)
  after = form(tab)

  // At first, the focus is wherever the change has left it.
  for i, place in [none, some("Votes for list 1"), some("Method"), some("Copy link")] {
    (undo_key, redo_key) = undo_and_redo_keys[i % undo_and_redo_keys.size]
    if place is some(target) { tab.focus(target) }
    tab.press(undo_key)
    expect form(tab) == before
    tab.press(redo_key)
    expect form(tab) == after
  }
}

test "the keys leave the sheet alone while any dialog is open" {
  set_time_limit(120s)
  tab = open_count(2, [("Ost", 600, none), ("West", 190, none)])
  move_to_chromium(tab)
  for button in ["Candidates of list 2", "Add a list"] { tab.click(button) }
  tab.type("Votes for list 1", "4000")
  tab.type("Votes for list 3", "25")
  tab.click("Undo")
  entered = tab.stored(:unsent, "sheet")
  match each("paste", "recount", "question", "link") {
    "paste" => tab.click("Paste candidates into list 2")
    "recount" => tab.click("Try +1’811 for West")
    "question" => tab.click("New count")
    else => tab.visit(link_to(village))
  }

  for has_left_controls in [false, true] {
    if has_left_controls { tab.click(css("dialog h2")) }
    for key in ["ctrl+z", "meta+z", "ctrl+shift+z", "ctrl+y"] {
      tab.press(key)
      expect tab.count(css("dialog")) == 1 and tab.stored(:unsent, "sheet") == entered
    }
  }
}

test "a sheet that an earlier version saved is opened, and can be changed" {
  tab = open_tab("/")
  tab.store(:local, "sheet", json.encode(Example.village_tie.sheet()))
  tab.reload()
  expect tab.value("Name of list 1") == "Forum"
  tab.type("Votes for list 1", "700")
  tab.reload()
  expect tab.value("Name of list 1") == "Forum" and tab.value("Votes for list 1") == "700"
}

const lost_notice = "Your saved count couldn’t be read. Please enter it again."
const city = json.encode(Example.city.sheet())
const village = json.encode(Example.village_tie.sheet())

fn is_blank(tab: BrowserTab) -> Bool {
  ["Election", "Seats to fill", "Name of list 1", "Votes for list 1"].all(it => tab.value(it) == "")
}

fn cut_short(text: Str) -> Text { text.first_bytes(text.size / 2) }

// Opens the page on the texts that this version and an earlier one have saved.
fn open_saved(latest: Str?, earlier: Str? = none) -> BrowserTab {
  tab = open_tab("/")
  tab.store(:local, "sheet", earlier, is_heard: false)
  tab.store(:unsent, "sheet", latest, is_heard: false)
  tab.reload()
  tab
}

test "a saved count that was cut short gives a blank sheet, and a notice until that's changed" {
  tab = open_saved(cut_short(city), earlier: village)
  expect is_blank(tab) and tab.is_visible(lost_notice)
  tab.reload()
  expect is_blank(tab) and tab.is_visible(lost_notice)
  tab.type("Seats to fill", "7")
  expect not tab.is_visible(lost_notice)
  tab.reload()
  expect tab.value("Seats to fill") == "7" and not tab.is_visible(lost_notice)
}

const damaged: List<Text> = [
  "",
  "null",
  "[]",
  cut_short(city),
  city + "x",
  city.replace("hagenbach_bischoff", "hare"),
  city.replace(`"alliance":2`, `"alliance":15`),
  city.replace(`"seats":"80"`, `"seats":80`),
  city.replace(`"candidates":[]`, `"candidates":[` + `{},`.repeat(200) + `{}]`),
]

test "only the newest saved count is opened, and if it's damaged the page says so" {
  set_time_limit(120s)
  text = each(damaged)
  saves: List<(Text?, Text?)> = [(text, none), (text, village), (none, text)]
  (latest, earlier) = each(saves)
  tab = open_saved(latest, earlier: earlier)
  expect is_blank(tab) and tab.is_visible(lost_notice)
}

test "there's no notice on a first visit, or if the newest saved count can be read" {
  saves: List<(Text?, Text?, Text)> = [
    (none, none, "Musterwil"),
    (none, village, "Pattikon"),
    (city, village, "Beispielstadt"),
    (city, cut_short(village), "Beispielstadt"),
  ]
  (latest, earlier, title) = each(saves)
  tab = open_saved(latest, earlier: earlier)
  expect tab.value("Election").starts_with(title) and not tab.is_visible(lost_notice)
}

test "every tab has the notice, until one of them changes the sheet" {
  first = open_saved(city)
  first.store(:unsent, "sheet", cut_short(city))
  second = open_tab("/")
  expect first.is_visible(lost_notice) and second.is_visible(lost_notice)

  // A tab that was already open may have the only copy of the figures.
  expect first.value("Seats to fill") == "80" and is_blank(second)
  make(second, each(Edit.title, Edit.method, Edit.votes, Edit.add, Edit.remove))
  expect not first.is_visible(lost_notice) and not second.is_visible(lost_notice)
  expect form(first) == form(second)
}

test "any example can take the place of a damaged count" {
  example = each(Example.all)
  tab = open_saved(cut_short(city), earlier: village)
  for button in ["Examples", example.title] { tab.click(button) }
  expect tab.value("Election") == example.sheet().title and not tab.is_visible(lost_notice)
  tab.reload()
  expect tab.value("Election") == example.sheet().title and not tab.is_visible(lost_notice)
}

test "the notice goes with a change that can't be saved, and comes back after a reload" {
  tab = open_saved(cut_short(city), earlier: village)
  tab.set_storage_full(true)
  tab.click("New count")
  expect is_blank(tab)
  tab.type("Seats to fill", "7")
  expect tab.value("Seats to fill") == "7" and not tab.is_visible(lost_notice)
  tab.click("Undo")
  expect is_blank(tab)
  tab.reload()
  expect is_blank(tab) and tab.is_visible(lost_notice)
}

test "a first visit can start a new count, even if the browser won't save" {
  tab = open_tab("/")
  tab.set_storage_full(each(false, true))
  tab.click("New count")
  expect is_blank(tab) and not tab.is_visible(lost_notice)
}

test "a link doesn't take the place of a damaged count unannounced" {
  announcement = "Your saved count couldn’t be read. These figures are from the link."
  is_damaged = each(true, false)
  open_saved(if is_damaged { cut_short(city) } else { city }).close()
  tab = open_tab(link_to(village))
  wait(10m)
  expect tab.value("Name of list 1") == "Forum" and not tab.is_visible(lost_notice)
  expect tab.is_visible(announcement) == is_damaged
}

test "a double click on anything that takes figures away does what one click does" {
  set_time_limit(120s)
  (opener, target): (List<Text>, Text) = each(
    ([], "Remove list 1"),
    ([], "Remove list 2"),
    ([], "Remove list 3"),
    ([], "New count"),
    (["New count"], "Replace"),
    (["Examples"], "A tie in a village"),
  )
  var forms = List<List<Text>>()
  for is_double in [false, true] {
    tab = open_count(2, [("Ost", 600, none), ("Nord", 190, 0), ("Süd", 110, 0)])
    for button in opener { tab.click(button) }
    if is_double { tab.double_click(target) } else { tab.click(target) }
    if tab.is_visible("Keep mine") { tab.click("Keep mine") }
    forms.push(form(tab))
    tab.close()
  }

  expect forms[1] == forms[0]
}
