test "a new list gets a color that's free again" {
  var sheet = Sheet.blank()
  removed = sheet.entries.remove(1)
  sheet.add_list()
  expect sheet.entries[2].color == removed.color
}

test "a full sheet takes no more lists" {
  var sheet = Sheet {}
  for _ in 0..40 { sheet.add_list() }
  expect sheet.entries.size == 30
}

test "the alliances in use are offered, and the first free one" {
  var sheet = Sheet.blank()
  sheet.entries[0].alliance = 0
  sheet.entries[1].alliance = 3
  expect sheet.alliance_choices().map(letter) == ['A', 'B', 'D']
}

test "a full list takes no more candidates" {
  var entry = Entry { color: 0 }
  for _ in 0..210 { entry.add_candidate() }
  expect entry.candidates.size == 200
}
