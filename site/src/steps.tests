// Steps that the page tests share.
import json
import test_tabs { BrowserTab, css, open_tab }
import ./rules/sheet { Alliance, Entry, Sheet }

// Opens the page on a saved sheet. Each list is a name, its votes and its alliance.
pub fn open_count(seats: Int, lists: [(Text, Int, Alliance?)]) -> BrowserTab {
  entries = lists.map(((name, votes, alliance)) => Entry {
    name,
    votes: "{votes}",
    alliance,
    color: 0x2668c5,
  })

  tab = open_tab("/")
  tab.store(:unsent, "sheet", json.encode(Sheet { seats: "{seats}", entries }))
  tab.reload()
  tab
}

pub fn legend(tab: BrowserTab) -> Text { tab.texts(css(".legend li")).join(", ") }

pub const example_seats = "SP 4, Grüne 1, GLP 1, Mitte 2, Dorfliste 0, FDP 3, SVP 4"

// The rows of the table inside `selector`, with a bar between their cells.
pub fn rows(tab: BrowserTab, selector: Str) -> List<Text> {
  cells = tab.texts(css("{selector} tbody td"))
  var found = List<Text>()
  for row in cells.chunks(tab.count(css("{selector} th"))) { found.push(row.join(" | ")) }
  found
}

// What a page can be shown on, with the width that it has there. Paper is A4 less its margins.
pub table Medium | width: Int {
  desktop        | 1280
  phone          | 375
  paper          | 700
}

pub fn show_on(tab: BrowserTab, medium: Medium) {
  tab.resize(medium.width, 800)
  tab.set_printing(medium == :paper)
}
