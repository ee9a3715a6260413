import json
import test_tabs { BrowserTab, open_tab, wait }
import ./edits { Edit, form, make }
import ./steps {
  elected, five_seats, legend, link_to, open_count, open_sheet, seats_with_quorum, thirty_seats,
}

with test_tabs

test "the sheet outlasts a reload, and two tabs work on the same one" {
  (first, second) = (open_tab("/"), open_tab("/"))
  first.type("Votes for list 1", "5000")
  second.type("Votes for list 2", "12x")
  first.reload()
  expect first.value("Votes for list 1") == "5000" and first.value("Votes for list 2") == "12x"
}

test "the page still counts when the browser won't save" {
  tab = open_tab("/")
  tab.set_storage_full(true)
  tab.type("Votes for list 5", "1157")
  expect legend(tab) == "SP 4, Grüne 1, GLP 1, Mitte 2, Dorfliste 1, FDP 2, SVP 4"
}

test "a quorum outlasts a reload, but not a new count" {
  tab = open_sheet(thirty_seats(""))
  tab.type("Quorum in %", "5")
  for button in ["Undo", "Redo"] { tab.click(button) }
  tab.reload()
  expect tab.value("Quorum in %") == "5" and legend(tab) == seats_with_quorum
  for button in ["New count", "Replace"] { tab.click(button) }
  expect tab.value("Quorum in %") == ""
}

// Shows which area the sheet is read from. A crash can undo the latest saves in all but `:unsent`,
// which the browser gets back. Only the scripts in test/ try a crash and that recovery.
fn reload_with_only_unsent(tab: BrowserTab) {
  for area in [test_tabs.TabStorageArea.local, :device, :session, :tab] {
    for key in tab.stored_keys(area) { tab.store(area, key, none, is_heard: false) }
  }

  tab.reload()
}

test "a correction is saved in the area that's safe from a crash" {
  tab = open_tab("/")
  tab.type("Votes for list 5", "1157")
  reload_with_only_unsent(tab)
  expect tab.value("Votes for list 5") == "1157"
}

test "candidates and additional votes are saved in that area" {
  tab = open_sheet(five_seats())
  tab.click("Candidates of list 1")
  tab.type("Name of candidate 4 of list 1", "Dupont")
  tab.type("Votes for candidate 4 of list 1", "544")
  tab.type("Additional votes for list 1", "306")
  shown = elected(tab)
  reload_with_only_unsent(tab)
  expect elected(tab) == shown
    and shown.has("2’694 for candidates + 306 additional = 3’000 party votes")
  expect tab.is_visible("Close: Caduff leads Dupont by 6 votes for Nord’s last seat.")
}

test "every kind of change is saved in that area" {
  set_time_limit(120s)
  change = each(Edit.all)
  tab = open_count(2, [("Ost", 600, none), ("West", 190, none)])
  tab.type("Votes for list 1", "4000")
  make(tab, change)
  entered = form(tab)
  reload_with_only_unsent(tab)
  expect form(tab) == entered
}

test "a sheet that an earlier version saved is opened, and can be changed" {
  tab = open_tab("/")
  tab.store(:local, "sheet", json.encode(Example.village_tie.sheet()))
  tab.reload()
  expect tab.value("Name of list 1") == "Forum"
  tab.type("Votes for list 1", "700")
  tab.reload()
  expect tab.value("Name of list 1") == "Forum" and tab.value("Votes for list 1") == "700"
}

const lost_notice = "Your saved count couldn’t be read. Please enter it again."
const city = json.encode(Example.city.sheet())
const village = json.encode(Example.village_tie.sheet())

fn is_blank(tab: BrowserTab) -> Bool {
  ["Election", "Seats to fill", "Name of list 1", "Votes for list 1"].all(it => tab.value(it) == "")
}

fn cut_short(text: Str) -> Text { text.first_bytes(text.size / 2) }

// Opens the page on the texts that this version and an earlier one have saved.
fn open_saved(newest: Str?, earlier: Str? = none) -> BrowserTab {
  tab = open_tab("/")
  tab.store(:local, "sheet", earlier, is_heard: false)
  tab.store(:unsent, "sheet", newest, is_heard: false)
  tab.reload()
  tab
}

test "a saved count that was cut short gives a blank sheet, and a notice until that's changed" {
  tab = open_saved(cut_short(city), earlier: village)
  expect is_blank(tab) and tab.is_visible(lost_notice)
  tab.reload()
  expect is_blank(tab) and tab.is_visible(lost_notice)
  tab.type("Seats to fill", "7")
  expect not tab.is_visible(lost_notice)
  tab.reload()
  expect tab.value("Seats to fill") == "7" and not tab.is_visible(lost_notice)
}

const damaged: List<Text> = [
  "",
  "null",
  "[]",
  cut_short(city),
  city + "x",
  city.replace("hagenbach_bischoff", "hare"),
  city.replace(`"alliance":2`, `"alliance":15`),
  city.replace(`"seats":"80"`, `"seats":80`),
  city.replace(`"candidates":[]`, `"candidates":[` + `{},`.repeat(200) + `{}]`),
]

test "only the newest saved count is opened, and if it's damaged the page says so" {
  set_time_limit(120s)
  text = each(damaged)
  saves: List<(Text?, Text?)> = [(text, none), (text, village), (none, text)]
  (newest, earlier) = each(saves)
  tab = open_saved(newest, earlier: earlier)
  expect is_blank(tab) and tab.is_visible(lost_notice)
}

test "there's no notice on a first visit, or if the newest saved count can be read" {
  saves: List<(Text?, Text?, Text)> = [
    (none, none, "Musterwil"),
    (none, village, "Pattikon"),
    (city, village, "Beispielstadt"),
    (city, cut_short(village), "Beispielstadt"),
  ]
  (newest, earlier, title) = each(saves)
  tab = open_saved(newest, earlier: earlier)
  expect tab.value("Election").starts_with(title) and not tab.is_visible(lost_notice)
}

test "every tab has the notice, until one of them changes the sheet" {
  first = open_saved(city)
  first.store(:unsent, "sheet", cut_short(city))
  second = open_tab("/")
  expect first.is_visible(lost_notice) and second.is_visible(lost_notice)

  // A tab that was already open may have the only copy of the figures.
  expect first.value("Seats to fill") == "80" and is_blank(second)
  make(second, each(Edit.title, Edit.method, Edit.votes, Edit.add, Edit.remove))
  expect not first.is_visible(lost_notice) and not second.is_visible(lost_notice)
  expect form(first) == form(second)
}

test "any example can take the place of a damaged count" {
  example = each(Example.all)
  tab = open_saved(cut_short(city), earlier: village)
  for button in ["Examples", example.title] { tab.click(button) }
  expect tab.value("Election") == example.sheet().title and not tab.is_visible(lost_notice)
  tab.reload()
  expect tab.value("Election") == example.sheet().title and not tab.is_visible(lost_notice)
}

test "the notice goes with a change that can't be saved, and comes back after a reload" {
  tab = open_saved(cut_short(city), earlier: village)
  tab.set_storage_full(true)
  tab.click("New count")
  expect is_blank(tab)
  tab.type("Seats to fill", "7")
  expect tab.value("Seats to fill") == "7" and not tab.is_visible(lost_notice)
  tab.click("Undo")
  expect is_blank(tab)
  tab.reload()
  expect is_blank(tab) and tab.is_visible(lost_notice)
}

test "a first visit can start a new count, even if the browser won't save" {
  tab = open_tab("/")
  tab.set_storage_full(each(false, true))
  tab.click("New count")
  expect is_blank(tab) and not tab.is_visible(lost_notice)
}

test "a link doesn't take the place of a damaged count unannounced" {
  announcement = "Your saved count couldn’t be read. These figures are from the link."
  is_damaged = each(true, false)
  open_saved(if is_damaged { cut_short(city) } else { city }).close()
  tab = open_tab(link_to(village))
  wait(10m)
  expect tab.value("Name of list 1") == "Forum" and not tab.is_visible(lost_notice)
  expect tab.is_visible(announcement) == is_damaged
}
