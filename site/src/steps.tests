// The sheets, counts and steps that the tests share.
import codec
import json
import test_tabs { BrowserTab, css, open_tab }
import ./rules/count { Bloc, Count, Election }
import ./rules/quorum { Quorum }
import ./rules/quotient { Method, Seats }
import ./rules/sheet { Alliance, CandidateEntry, Entry, Sheet }
import ./rules/tally { Tally, read_sheet }

// Opens the page on a saved sheet. Each list is a name, its votes and its alliance.
pub fn open_count(seats: Int, lists: [(Text, Int, Alliance?)]) -> BrowserTab {
  entries = lists.map(((name, votes, alliance)) => Entry { ..list_without(name, votes), alliance })

  open_sheet(Sheet { seats: "{seats}", entries })
}

pub fn open_sheet(sheet: Sheet) -> BrowserTab {
  tab = open_tab("/")
  tab.store(:unsent, "sheet", json.encode(sheet))
  tab.reload()
  tab
}

// The address of a link that carries this JSON.
pub fn link_to(encoded: Str) -> Text { "/#count={codec.base64_url(encoded)}" }

// Presses Copy link, and returns an address for another tab.
pub fn copied_link(tab: BrowserTab) -> Text {
  tab.click("Copy link")
  link = tab.copied() else panic("nothing was copied")
  expect link.starts_with("http")
  "/#{link.cut('#').1 else ""}"
}

pub fn paste_into(tab: BrowserTab, list: Int, text: Str) {
  tab.click("Candidates of list {list}")
  tab.click("Paste candidates into list {list}")
  tab.paste("Candidates, one to a line", text)
  tab.click("Add them")
}

pub fn list_with(name: Str, candidates: [(Text, Int)], additional: Int) -> Entry {
  Entry {
    name,
    color: 0x2668c5,
    candidates: candidates.map(it => CandidateEntry { name: it.0, votes: "{it.1}" }),
    additional_votes: "{additional}",
  }
}

pub fn list_without(name: Str, votes: Int) -> Entry {
  Entry { name, votes: "{votes}", color: 0x2668c5 }
}

// Nord has 3’000 votes and 3 seats, Ost has 2’000 and 2, and West has 700 and none.
pub fn five_seats() -> Sheet {
  Sheet {
    seats: "5",
    entries: [
      list_with("Nord", [("Amstutz", 900), ("Berger", 700), ("Caduff", 550), ("Dubois", 547)], 303),
      list_with("Ost", [("Egger", 800), ("Frei", 600), ("Graf", 450)], 150),
      list_without("West", 700),
    ],
  }
}

// Nord and Ost tie for a seat, and Frei and Graf are level for it.
pub fn four_seats() -> Sheet {
  Sheet {
    seats: "4",
    entries: [
      list_with("Nord", [("Amstutz", 200), ("Berger", 200), ("Caduff", 120), ("Dubois", 50)], 30),
      list_with("Ost", [("Egger", 180), ("Frei", 100), ("Graf", 100)], 20),
    ],
  }
}

// With a quorum of 5, West misses it, and its seat goes to Nord.
pub fn thirty_seats(quorum: Str) -> Sheet {
  Sheet {
    seats: "30",
    quorum,
    entries: [
      list_without("Nord", 5000),
      list_without("Ost", 3000),
      list_without("Süd", 1600),
      list_without("West", 400),
    ],
  }
}

pub const seats_without_quorum = "Nord 15, Ost 9, Süd 5, West 1"
pub const seats_with_quorum = "Nord 16, Ost 9, Süd 5, West 0"

pub fn tally_of(sheet: Sheet) -> Tally {
  :counted(counted_sheet) = read_sheet(sheet) else panic("the sheet wasn't counted")
  counted_sheet
}

pub fn count_of(
  seats: Seats,
  take blocs: List<Bloc>,
  quorum: Quorum = 0,
  method: Method = :hagenbach_bischoff,
) -> Count {
  Count(Election { method, seats, quorum, blocs })
}

pub fn legend(tab: BrowserTab) -> Text { tab.texts(css(".legend li")).join(", ") }

pub const example_seats = "SP 4, Grüne 1, GLP 1, Mitte 2, Dorfliste 0, FDP 3, SVP 4"

// The rows of the table inside `selector`, with a bar between their cells.
pub fn rows(tab: BrowserTab, selector: Str) -> List<Text> {
  cells = tab.texts(css("{selector} tbody td"))
  var found = List<Text>()
  for row in cells.chunks(tab.count(css("{selector} th"))) { found.push(row.join(" | ")) }
  found
}

// All that the page says about who is elected.
pub fn elected(tab: BrowserTab) -> List<Text> {
  tab.texts(css(".verdict strong, .account, .slate h3, .slate p, .slate td"))
}

// What a page can be shown on, with the width that it has there. Paper is A4 less its margins.
pub table Medium | width: Int {
  desktop        | 1280
  phone          | 375
  paper          | 700
}

pub fn show_on(tab: BrowserTab, medium: Medium) {
  tab.resize(medium.width, 800)
  tab.set_printing(medium == :paper)
}

// The simulated browser has no undo of its own. Asking for a layout moves a test to Chromium.
pub fn move_to_chromium(tab: BrowserTab) { _ = tab.bounding_box("Undo") }

// Nameless lists with these votes.
pub fn sheet_with_votes(votes: [Text], seats: Str = "5") -> Sheet {
  Sheet { seats, entries: votes.map(text => Entry { votes: text, color: 0 }) }
}
