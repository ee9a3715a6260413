import test_tabs { css }
import ../steps { open_count }

test "the seats that other rules would move are listed" with test_tabs {
  tab = open_count(3, [("Ost", 600, none), ("Nord", 130, 0), ("West", 125, none), ("Süd", 75, 0)])
  expect tab.texts(css(".other-rules :is(dt, li)")) == [
    "With Sainte-Laguë", "The same seats",
    "With Modified Sainte-Laguë", "The same seats",
    "Without alliances", "Ost 2 → 3", "Nord 1 → 0",
  ]
  tab.click("Remove list 4")
  expect tab.texts(css(".other-rules :is(dt, li)")) == [
    "With Sainte-Laguë", "Ost 3 → 2", "Nord 0 → 1",
    "With Modified Sainte-Laguë", "The same seats",
  ]
}
