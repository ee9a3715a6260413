import test_tabs { css }
import ../steps { Medium, open_count, show_on }

with test_tabs

test "two lists whose names begin alike can be told apart" {
  tab = open_count(3, [
    ("Sozialdemokratische Partei und Gewerkschaften, Frauen", 500, none),
    ("Sozialdemokratische Partei und Gewerkschaften, Männer", 200, none),
  ])
  expect not tab.overflows_horizontally(css(".legend .words"))
}

test "no name or figure is cut short, wherever it's drawn" {
  set_time_limit(120s)
  name = each("Liste", "Freie Wähler und Gewerbe ".repeat(4), "Unabhängige".repeat(8))
  allies = each(2, 12)
  tab = open_count(
    4,
    List.filled_by(
      allies + 1,
      i => ("{name}{i}", 900 - 70 * i, if i > 0 { some(0) } else { none }),
    ),
  )
  for medium in Medium.all {
    show_on(tab, medium)
    expect not tab.overflows_horizontally(css(".name, .name *, li, td, .steps th"))
  }
}
