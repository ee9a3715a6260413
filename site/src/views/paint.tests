import test_tabs { css }
import ../steps { open_count }

with test_tabs

test "two lists whose names begin alike can be told apart" {
  tab = open_count(3, [
    ("Sozialdemokratische Partei und Gewerkschaften, Frauen", 500, none),
    ("Sozialdemokratische Partei und Gewerkschaften, Männer", 200, none),
  ])
  expect not tab.overflows_horizontally(css(".legend .words"))
}
