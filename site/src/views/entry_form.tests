import test_tabs { css, open_tab }
import ../steps {
  legend, open_count, open_sheet, seats_with_quorum, seats_without_quorum, thirty_seats,
}

with test_tabs

test "the seats follow the quorum, and a blank or 0 is none" {
  tab = open_sheet(thirty_seats(""))
  expect legend(tab) == seats_without_quorum
  without = tab.texts(css(".results"))
  expect tab.count(css(".verdict.is-provisional, .alert")) == 0
  tab.type("Quorum in %", "5")
  expect legend(tab) == seats_with_quorum
  tab.type("Quorum in %", "0")
  expect tab.texts(css(".results")) == without
}

test "a quorum that can't be read withholds the result, and is pointed to" {
  tab = open_sheet(thirty_seats("5"))
  for slip in ["7.55", "20.1", "-1", "5%", "five"] {
    tab.type("Quorum in %", slip)
    expect legend(tab) == "" and tab.attribute("Quorum in %", "aria-invalid") == "true"
    expect tab.texts(css(".empty")) == [
      "The quorum must be a number from 0 to 20, with at most one decimal and no % sign. Leave it blank if there’s none.",
    ]
  }

  tab.type("Quorum in %", "")
  expect legend(tab) == seats_without_quorum
  expect tab.attribute("Quorum in %", "aria-invalid") != "true"
}

test "the result is withheld if no list reaches the quorum" {
  tab = open_count(30, List.filled_by(6, i => ("P{i}", 100, none)))
  tab.type("Quorum in %", "20")
  expect legend(tab) == ""
  expect tab.texts(css(".empty"))
    == ["No list reached the quorum, so no seat is awarded. The quorum of 20% is 120 votes."]
}

test "the opening example has no quorum, and the form doesn't advise leaving lists out" {
  tab = open_tab("/")
  expect tab.value("Quorum in %") == "" and not tab.screen().contains("leave out")
}

test "of several mistakes, the page names the lists' in turn, then the quorum, then the seats" {
  tab = open_sheet(thirty_seats(""))
  mistakes = [
    ("Votes for list 2", "3.000", "3000", "The votes for Ost must be"),
    ("Votes for list 4", "x", "400", "The votes for West must be"),
    ("Quorum in %", "5%", "5", "The quorum must be"),
    ("Seats to fill", "0", "30", "The seats must be"),
  ]
  for (field, wrong, _, _) in reverse mistakes { tab.type(field, wrong) }
  for (field, _, right, opening) in mistakes {
    expect tab.texts(css(".empty")) is [advice] and advice.starts_with(opening)
    expect tab.is_disabled("Print")
    tab.type(field, right)
  }

  expect tab.is_enabled("Print") and legend(tab) == seats_with_quorum
}
