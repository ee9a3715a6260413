import test_tabs { open_tab }
import ./steps { legend }

with test_tabs

test "one's own figures are only replaced after a question" {
  tab = open_tab("/")
  tab.type("Votes for list 1", "4000")
  tab.click("New count")
  tab.click("Keep mine")
  expect tab.value("Votes for list 1") == "4000"
  tab.click("Examples")
  tab.click("A tie in a village")
  tab.click("Replace")
  expect legend(tab) == "Forum 1 or 2, SP 1, Mitte 1 or 2, SVP 3"
  tab.click("Undo")
  expect tab.value("Votes for list 1") == "4000"
}
