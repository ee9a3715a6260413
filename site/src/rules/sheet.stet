// What the volunteers have entered. Numbers are kept as they were typed, so that a mistake can be
// shown and mended, and is never counted as something else.
import json { Json }
import unicode
import ./quotient { max_lists }

// Alliances are lettered from A, and there are enough for every list to have a partner.
pub type Alliance = Int where 0 <= it < max_lists / 2

pub fn alliance_name(alliance: Alliance) -> Text { "Alliance {letter(alliance)}" }

pub fn letter(alliance: Alliance) -> Char { Char(u8(alliance) + 'A') }

// Red, green and blue, as in 0xff8800.
pub type Color = Int where 0 <= it <= 0xffffff

const new_colors: List<Color> = [
  0xd63a3a, 0x2668c5, 0x2c7a45, 0xf08c1a, 0x8455b8, 0x17a2a8, 0xd9b921, 0xd1569b, 0x86603f,
  0x7fb83a,
]

pub const max_candidates = 200

pub data CandidateEntry { name: Text = "", votes: Text = "" }
pub CandidateEntry is Json

pub type CandidateEntries = List<CandidateEntry> where it.size <= max_candidates

// A list is counted with `votes` until it has candidates, and then with theirs and the additional
// votes. The figure that isn't counted is kept.
pub data Entry {
  name: Text = "",
  votes: Text = "",
  alliance: Alliance? = none,
  color: Color,
  candidates: CandidateEntries = [],
  additional_votes: Text = "",
}

pub Entry is Json

pub fn Entry.name_in(self, row: Size) -> Text { name_or(@name, "List {row + 1}") }

pub fn CandidateEntry.name_in(self, row: Size) -> Text { name_or(@name, "Candidate {row + 1}") }

fn name_or(typed: Str, stand_in: Str) -> Text {
  name = unicode.trim(typed)
  if name.is_empty() { stand_in } else { name }
}

// How many more candidates the list can take.
pub fn Entry.room(self) -> Int { max_candidates - @candidates.size }

pub fn Entry.add_candidate(edit self) {
  if @room() > 0 { @candidates.push(CandidateEntry {}) }
}

// Whether any figure that's counted is blank.
pub fn Entry.has_blank(self) -> Bool {
  if @candidates.is_empty() { return @votes.is_blank() }
  @additional_votes.is_blank() or @candidates.any(candidate => candidate.votes.is_blank())
}

// Has the list counted with these party votes, whatever its candidates had.
pub fn Entry.override_votes(edit self, votes: Str) {
  @votes = votes
  @candidates = []
}

pub type Entries = List<Entry> where it.size <= max_lists

pub data Sheet {
  title: Text = "",
  seats: Text = "",
  method: quotient.Method = :hagenbach_bischoff,
  quorum: Text = "",
  entries: Entries = [],
}

pub Sheet is Json

pub fn Sheet.blank() -> Sheet {
  var sheet = Sheet {}
  for _ in 0..3 { sheet.add_list() }
  sheet
}

pub fn Sheet.is_full(self) -> Bool { @entries.size == max_lists }

pub fn Sheet.add_list(edit self) {
  if @is_full() { return }
  least_used = new_colors.min_by(color => @entries.count(entry => entry.color == color))
  @entries.push(Entry { color: least_used else panic("there are no colors") })
}

pub fn Sheet.name_of(self, row: Size) -> Text {
  require row < @entries.size

  @entries[row].name_in(row)
}

pub fn Sheet.lists_in(self, alliance: Alliance) -> Int {
  @entries.count(entry => entry.alliance == alliance)
}

// The alliances that a list can join, which are those in use and one new one.
pub fn Sheet.alliance_choices(self) -> List<Alliance> {
  var choices = List<Alliance>(), has_new = false
  for alliance in 0..max_lists / 2 {
    is_used = @entries.any(entry => entry.alliance == Alliance(alliance))
    if is_used or not has_new { choices.push(alliance) }
    if not is_used { has_new = true }
  }

  choices
}

pub fn Sheet.dissolve_alliances(edit self) {
  claim self == Sheet { ..old self, entries: @entries } and @entries.size == old @entries.size
  claim every row, entry in old @entries { @entries[row] == Entry { ..entry, alliance: none } }

  for row in 0..@entries.size { @entries[row].alliance = none }
}
