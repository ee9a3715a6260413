const empty = Entry { color: 0 }

fn pasted(text: Str) -> List<Text> {
  added_to(empty, text).candidates.map(it => "{it.name}={it.votes}")
}

expect pasted("Huber;600\n\nImhof\t35") == ["Huber=600", "Imhof=35"]
expect pasted("\u{feff} Huber, Anna ; 1 200 \r\nImhof\r\n") == ["Huber, Anna=1 200", "Imhof="]
expect pasted("\t35\nHuber;\nImhof;4.50") == ["=35", "Huber=", "Imhof=4.50"]

// A spreadsheet's empty row still has its separators.
expect pasted(" \n\t\n;\nHuber\n") == ["Huber="]
expect pasted(each("", "\n \n")) fails Refusal.nobody

expect pasted(
  "Huber;600\n\n" + each("Imhof;35;4", "Imhof\t35\t4", "Imhof;35\t4", "Imhof;;4", "Imhof;35;")
) fails Refusal.third_column(3)

test "a paste can fill a list, and no more" {
  nearly_full = added_to(empty, "Huber;1\n\n".repeat(198))
  full = added_to(nearly_full, "Imhof\nJost")
  expect full.candidates.size == 200 and full.candidates[199].name == "Jost"
  expect added_to(nearly_full, "Imhof\nJost\nKeller") fails Refusal.too_many(3, 2)
}
