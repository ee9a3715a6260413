// Reads candidates that are pasted, one to a line, as from a spreadsheet.
import unicode
import ./figures { counted }
import ./sheet { CandidateEntry, Entry, max_candidates }

pub type Refusal =
  | nobody
  | third_column(line: Int)
  | too_many(pasted: Int, room: Int)
  | total(line: Int)

// Returns the list with the candidates added. Their votes are kept as text, as if they were typed.
pub fn added_to(entry: Entry, text: Str) -> Entry {
  claim if succeeds { result == Entry { ..entry, candidates: result.candidates } }
  claim if succeeds { entry.candidates.is_prefix_of(result.candidates) }
  claim if succeeds {
    every added in result.candidates[entry.candidates.size..] { not is_total(added.name) }
  }

  var pasted = List<CandidateEntry>(), first_total: Int? = none
  for index, line in text.lines() {
    invariant if first_total is none {
      every added in pasted { not is_total(added.name) }
    }

    columns = line.replace("\t", ";").split(';').list().map(it => Text(unicode.trim(it)))
    if columns.all(column => column.is_blank()) { continue }
    match columns {
      [name] => pasted.push(CandidateEntry { name })
      [name, votes] => pasted.push(CandidateEntry { name, votes })
      else => fail Refusal.third_column(index + 1)
    }

    if first_total is none and is_total(columns[0]) { first_total = index + 1 }
  }

  if pasted.is_empty() { fail Refusal.nobody }
  if pasted.size > entry.room() { fail Refusal.too_many(pasted.size, entry.room()) }
  if first_total is some(line) { fail Refusal.total(line) }
  Entry { ..entry, candidates: entry.candidates + pasted }
}

// Goes by the name's first word, which is its first run of letters.
fn is_total(name: Str) -> Bool {
  plain = unicode.nfc(unicode.lower(name))
  (_, from_word) = unicode.split_prefix_where(plain, c => not unicode.is_letter(c))
  unicode.split_prefix_where(from_word, unicode.is_letter).0 is "total" | "totale" | "summe"
}

pub fn Refusal.reason(self) -> Text {
  match self {
    :nobody => "There are no candidates here to add."
    :third_column(line) =>
      "Nobody was added, since line {line} has a third column. Give just a name and its votes."
    :too_many(pasted, room) => "Nobody was added, since a list takes up to {max_candidates} candidates. This one has room for {room} more, and the paste has {counted(pasted, "candidate")}."
    :total(line) =>
      "Nobody was added, since line {line} looks like a total. Paste just the candidates."
  }
}
