const empty = Entry { color: 0 }

fn pasted(text: Str) -> List<Text> {
  added_to(empty, text).candidates.map(it => "{it.name}={it.votes}")
}

expect pasted("Huber;600\n\nImhof\t35") == ["Huber=600", "Imhof=35"]
expect pasted("\u{feff} Huber, Anna ; 1 200 \r\nImhof\r\n") == ["Huber, Anna=1 200", "Imhof="]
expect pasted("\t35\nHuber;\nImhof;4.50") == ["=35", "Huber=", "Imhof=4.50"]

// A spreadsheet's empty row still has its separators.
expect pasted(" \n\t\n;\nHuber\n") == ["Huber="]
expect pasted(each("", "\n \n")) fails Refusal.nobody

expect pasted(
  "Huber;600\n\n" + each("Imhof;35;4", "Imhof\t35\t4", "Imhof;35\t4", "Imhof;;4", "Imhof;35;")
) fails Refusal.third_column(3)

test "a paste can fill a list, and no more" {
  nearly_full = added_to(empty, "Huber;1\n\n".repeat(198))
  full = added_to(nearly_full, "Imhof\nJost")
  expect full.candidates.size == 200 and full.candidates[199].name == "Jost"
  expect added_to(nearly_full, "Imhof\nJost\nKeller") fails Refusal.too_many(3, 2)
}

// Why the paste is refused, or "" if it's taken.
fn refusal_of(text: Str) -> Text {
  _ = added_to(empty, text) catch refusal { return refusal.reason() }
  ""
}

// A name is made of something that isn't a letter, a first word, and what follows that word.
table Lead | text: Str {
  nothing  | ""
  spaces   | "\u{a0} "
  quote    | "\""
  stars    | "** "
  number   | "12. "
}

table Word     | text: Str       | is_total: Bool {
  total        | "Total"         | true
  upper        | "TOTALE"        | true
  lower        | "summe"         | true
  mixed        | "toTAl"         | true
  longer       | "Summermatter"  | false
  shorter      | "Tota"          | false
  compound     | "Subtotal"      | false
  umlaut       | "Totalä"        | false
  loose_accent | "Totale\u{301}" | false
  plain        | "Anna"          | false
}

table Tail  | text: Str {
  nothing   | ""
  colon     | ":"
  digit     | "2"
  dash      | "–Meier"
  words     | " Stimmen;350"
  last_name | " Summe\t350"
  votes     | ";Total"
}

type Lines = List<(Lead, Word, Tail)?> where it.size <= 6

test "a paste is refused for just the first line whose name begins with a word for a total" (
  lines: Lines,
) {
  var text = "Huber;250\n", first: Int? = none
  for index, line in lines {
    if line is some((lead, word, tail)) {
      text.add("{lead.text}{word.text}{tail.text}")
      if word.is_total and first is none { first = index + 2 }
    }

    text.add("\n")
  }

  expect refusal_of(text) == match first {
    some(line) =>
      "Nobody was added, since line {line} looks like a total. Paste just the candidates."
    none => ""
  }
}

// The other refusals come first.
expect pasted("Total;350\nImhof;35;4") fails Refusal.third_column(2)
expect pasted("Total;350\n" + "Huber\n".repeat(200)) fails Refusal.too_many(201, 200)
