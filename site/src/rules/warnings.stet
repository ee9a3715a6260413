// Every warning above the verdicts. Each is of something that can be counted, but may be a slip.
import unicode
import ./council { Council }
import ./figures { counted, listed }
import ./mismatch { Mismatch, mismatches }
import ./sheet { Sheet, alliance_name }

// `typed_row` is the list whose typed figure can be cleared to end the warning.
pub data Warning { text: Text, typed_row: Size? = none }

// The warnings in the order that they're shown. The council is the sheet's result.
pub fn all(sheet: Sheet, council: Council) -> List<Warning> {
  others = blank_lists(sheet)
    + row_by_row(repeated_lists(sheet) + lists_named_as_alliances(sheet) + lone_allies(sheet))
    + blank_candidates(sheet)
    + blank_additional_votes(sheet)
    + repeated_candidates(sheet)
    + vacancies(council)
  mismatches(sheet).map(differing_sum) + others.map(text => Warning { text })
}

fn differing_sum(found: Mismatch) -> Warning {
  (sum, typed) = (counted(found.sum, "party vote"), figures.whole(found.typed))
  verb = if found.typed == 1 { "was" } else { "were" }
  Warning { text: "{found.name} adds up to {sum}, but {typed} {verb} typed.", typed_row: found.row }
}

fn blank_lists(sheet: Sheet) -> List<Text> {
  var names = List<Text>()
  for row, entry in sheet.entries {
    if entry.candidates.is_empty() and entry.votes.is_blank() { names.push(entry.name_in(row)) }
  }

  if names.is_empty() { [] } else { [not_entered("votes", listed(names))] }
}

fn blank_candidates(sheet: Sheet) -> List<Text> {
  var found = List<Text>()
  for row, entry in sheet.entries {
    var names = List<Text>()
    for at, candidate in entry.candidates {
      if candidate.votes.is_blank() { names.push(candidate.name_in(at)) }
    }

    if not names.is_empty() {
      found.push(not_entered("votes", "{listed(names)} ({entry.name_in(row)})"))
    }
  }

  found
}

fn blank_additional_votes(sheet: Sheet) -> List<Text> {
  var names = List<Text>()
  for row, entry in sheet.entries {
    if not entry.candidates.is_empty() and entry.additional_votes.is_blank() {
      names.push(entry.name_in(row))
    }
  }

  if names.is_empty() { [] } else { [not_entered("additional votes", listed(names))] }
}

fn not_entered(what: Str, whose: Str) -> Text {
  "No {what} are entered for {whose}, so this result is provisional."
}

data RowWarning { row: Size, text: Text }

// Those about one row keep the order in which they're given.
fn row_by_row(found: [RowWarning]) -> List<Text> {
  found.sorted_by(it => it.row).map(it => it.text)
}

fn repeated_lists(sheet: Sheet) -> List<RowWarning> {
  var found = List<RowWarning>(), seen = Set<Text>()
  for row, entry in sheet.entries {
    name = entry.name_in(row)
    name_key = unicode.name_key(name)
    if seen.has(name_key) {
      found.push(RowWarning { row, text: "List {row + 1} repeats the name {name}." })
    }

    seen.add(name_key)
  }

  found
}

fn lists_named_as_alliances(sheet: Sheet) -> List<RowWarning> {
  alliances = sheet.alliance_choices().filter(alliance => sheet.lists_in(alliance) > 1)
  by_key = Map.of(alliances.map(alliance_name), name => (unicode.name_key(name), name))
  var found = List<RowWarning>()
  for row, entry in sheet.entries {
    if by_key.get(unicode.name_key(entry.name_in(row))) is some(alliance) {
      found.push(RowWarning { row, text: "List {row + 1} has the same name as {alliance}." })
    }
  }

  found
}

fn lone_allies(sheet: Sheet) -> List<RowWarning> {
  var found = List<RowWarning>()
  for row, entry in sheet.entries {
    if entry.alliance is some(joined) and sheet.lists_in(joined) == 1 {
      (alliance, name) = (alliance_name(joined), entry.name_in(row))
      text = "{alliance} has only {name}, which is counted as standing alone."
      found.push(RowWarning { row, text })
    }
  }

  found
}

data Namesakes { name: Text, places: List<Text> = [], is_typed: Bool = false }

// Every list can have a nameless "Candidate 1", so a name only repeats if somebody typed it.
fn repeated_candidates(sheet: Sheet) -> List<Text> {
  var by_name = Map<Text, Namesakes>()
  for row, entry in sheet.entries {
    for at, candidate in entry.candidates {
      name = candidate.name_in(at)
      edit namesakes = by_name.get_or_insert(unicode.name_key(name), Namesakes { name })
      namesakes.places.push("{sheet.name_of(row)}’s row {at + 1}")
      if not candidate.name.is_blank() { namesakes.is_typed = true }
    }
  }

  by_name.values()
    .filter(it => it.is_typed and it.places.size > 1)
    .map(it => "The name {it.name} is repeated, in {listed(it.places)}.")
}

fn vacancies(council: Council) -> List<Text> {
  var found = List<Text>()
  for slate in council.slates {
    (name, vacant) = (slate.party.name, slate.vacant())
    if vacant > 0 {
      verb = if vacant == 1 { "is" } else { "are" }
      found.push("{vacant} of {name}’s seats {verb} vacant, since it has too few candidates.")
    }

    if slate.is_tied and 0 < slate.placings.size <= slate.seats {
      found.push(
        "If {name} wins its tie-break, that seat will be vacant, since it has too few candidates."
      )
    }
  }

  found
}
