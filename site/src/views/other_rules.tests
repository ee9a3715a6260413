import test_tabs { css }
import ../steps { legend, open_count, open_sheet, seats_without_quorum, thirty_seats }

test "the seats that other rules would move are listed" with test_tabs {
  tab = open_count(3, [("Ost", 600, none), ("Nord", 130, 0), ("West", 125, none), ("Süd", 75, 0)])
  expect tab.texts(css(".other-rules :is(dt, li)")) == [
    "With Sainte-Laguë", "The same seats",
    "With Modified Sainte-Laguë", "The same seats",
    "Without alliances", "Ost 2 → 3", "Nord 1 → 0",
  ]
  tab.click("Remove list 4")
  expect tab.texts(css(".other-rules :is(dt, li)")) == [
    "With Sainte-Laguë", "Ost 3 → 2", "Nord 0 → 1",
    "With Modified Sainte-Laguë", "The same seats",
  ]
}

test "other rules are worked out with the same quorum" with test_tabs {
  tab = open_sheet(thirty_seats("5"))

  // Without the quorum, either method would give West a seat.
  expect tab.texts(css(".other-rules li")) == ["The same seats", "The same seats"]
  for list in [3, 4] { tab.type("Alliance of list {list}", "A") }
  expect legend(tab) == seats_without_quorum
  expect tab.is_visible("The quorum of 5% is 500 votes. Every list reached it.")
  expect tab.texts(css(".other-rules :is(dt, li)"))[4..]
    == ["Without alliances", "Nord 15 → 16", "West 1 → 0"]
}

test "the page says so if no list would reach the quorum without its allies" with test_tabs {
  tab = open_count(2, List.filled_by(6, i => ("P{i}", 100, if i < 2 { some(0) } else { none })))
  tab.type("Quorum in %", "20")
  expect tab.texts(css(".other-rules > *"))[4..]
    == ["Without alliances", "No list would reach the quorum"]
}
