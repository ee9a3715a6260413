import test_tabs { BrowserTab, css, open_tab }
import ./edits { form }
import ./rules/sheet { Sheet }
import ./steps {
  example_seats, five_seats, four_seats, legend, list_with, open_count, open_sheet, rows, show_on,
}

with test_tabs

test "the page opens on a counted example" {
  tab = open_tab("/")
  expect legend(tab) == example_seats
  expect tab.texts(css(".totals")) == ["15 seats · 19’312 votes · Hagenbach-Bischoff"]
  expect tab.is_visible("15 awarded + 0 awaiting a tie-break = 15 available")
}

test "the example in README.md comes out as it's shown there" {
  tab = open_tab("/")
  tab.click("New count")
  tab.type("Seats to fill", "5")
  for row, (name, votes) in [("Nord", "2600"), ("Ost", "1700"), ("Süd", "700")] {
    tab.type("Name of list {row + 1}", name)
    tab.type("Votes for list {row + 1}", votes)
  }

  expect legend(tab) == "Nord 3, Ost 2, Süd 0"
  expect tab.texts(css(".margins td:last-child")) == ["+801", "+901", "+151"]
  expect tab.is_visible("Clear: it takes an error of 150 votes to change the result.")
  expect tab.has_text(css(".verdict"), "With 150 more, Süd would catch up with Ost for a seat.")
  tab.type("Votes for list 3", "851")
  expect legend(tab) == "Nord 3, Ost 1, Süd 1"
}

test "the seats follow the alliances, the method and the size of the council" {
  tab = open_tab("/")
  tab.type("Alliance of list 2", "–")
  expect legend(tab) == "SP 3, Grüne 1, GLP 1, Mitte 2, Dorfliste 1, FDP 3, SVP 4"
  expect tab.is_visible("Alliance A has only SP, which is counted as standing alone.")
  tab.type("Seats to fill", "7")
  expect legend(tab) == "SP 2, Grüne 0, GLP 0, Mitte 2, Dorfliste 0, FDP 1, SVP 2"
  tab.type("Method", "Sainte-Laguë")
  expect legend(tab) == "SP 2, Grüne 1, GLP 0, Mitte 1, Dorfliste 0, FDP 1, SVP 2"
}

test "a tie is shown as open, and isn't given to either list" {
  tab = open_count(2, [("Nord", 200, none), ("Süd", 100, none)])
  expect legend(tab) == "Nord 1 or 2, Süd 0 or 1"
  expect tab.is_visible("1 awarded + 1 awaiting a tie-break = 2 available")
}

test "a mistyped number withholds the result until it's mended" {
  tab = open_tab("/")
  tab.type("Votes for list 6", "3.468")
  expect legend(tab) == ""
    and tab.has_text(css(".empty"), "The votes for FDP must be a whole number")
  expect tab.attribute("Votes for list 6", "aria-invalid") == "true"
  tab.type("Votes for list 6", "3'468")
  tab.type("Seats to fill", "0")
  expect tab.is_visible("The seats must be a whole number from 1 to 200.")
  tab.type("Seats to fill", "15")
  expect legend(tab) == example_seats
}

test "a separator out of place withholds the result, and the page says where one may go" {
  tab = open_tab("/")
  for slip in ["4'21", "4'2122", "4212 1875"] {
    tab.type("Votes for list 1", slip)
    expect legend(tab) == "" and tab.attribute("Votes for list 1", "aria-invalid") == "true"
    expect tab.has_text(css(".empty"), "The votes for SP must be a whole number")
    expect tab.has_text(css(".empty"), "An apostrophe or a space can only mark thousands.")
  }

  tab.type("Votes for list 1", "4 212")
  expect legend(tab) == example_seats
}

test "lists can be added and removed" {
  tab = open_count(3, [("Nord", 200, none), ("Süd", 90, none)])
  tab.click("Add a list")
  expect tab.is_focused("Name of list 3")
  expect tab.is_visible("No votes are entered for List 3, so this result is provisional.")
  tab.type("Name of list 3", "West")
  tab.type("Votes for list 3", "500")
  tab.click("Remove list 2")
  expect legend(tab) == "Nord 1, West 2" and tab.value("Votes for list 2") == "500"
  tab.click("Remove list 2")
  tab.click("Remove list 1")
  expect tab.is_visible("Enter each list’s votes, and the seats appear here.")
}

test "a double click on a list's cross removes just that list" {
  tab = open_count(3, [("Nord", 200, none), ("Süd", 90, none), ("West", 500, none)])
  tab.double_click("Remove list 2")
  expect legend(tab) == "Nord 1, West 2"
}

test "the keyboard keeps its place when a list is removed" {
  tab = open_count(3, [("Nord", 200, none), ("Süd", 90, none), ("West", 500, none)])
  tab.press_in("Remove list 2", "enter")
  expect legend(tab) == "Nord 1, West 2" and tab.is_focused("Remove list 2")
}

test "a double click on anything that takes figures away does what one click does" {
  set_time_limit(120s)
  (opener, target): (List<Text>, Text) = each(
    ([], "Remove list 1"),
    ([], "Remove list 2"),
    ([], "Remove list 3"),
    ([], "New count"),
    (["New count"], "Replace"),
    (["Examples"], "A tie in a village"),
  )
  var forms = List<List<Text>>()
  for is_double in [false, true] {
    tab = open_count(2, [("Ost", 600, none), ("Nord", 190, 0), ("Süd", 110, 0)])
    for button in opener { tab.click(button) }
    if is_double { tab.double_click(target) } else { tab.click(target) }
    if tab.is_visible("Keep mine") { tab.click("Keep mine") }
    forms.push(form(tab))
    tab.close()
  }

  expect forms[1] == forms[0]
}

test "the largest sheet is counted" {
  set_time_limit(120s)
  tab = open_count(200, List.filled_by(30, i => ("P{i}", 999_999_999 - i, none)))
  expect tab.is_disabled("Add a list") and tab.count(css(".seat")) == 200
  expect tab.texts(css(".legend b"))
    == List<Text>.filled_by(30, i => if i < 20 { "7" } else { "6" })
  tab.type("Votes for list 21", "999999980")
  expect tab.is_visible("199 awarded + 1 awaiting a tie-break = 200 available")
}

test "a city's count follows a correction" {
  tab = open_tab("/")
  tab.click("Examples")
  tab.click("A city parliament")
  expect legend(tab).ends_with("FDP 12, SVP 11, EDU 0")
  tab.type("Votes for list 10", "32020")
  expect legend(tab).ends_with("FDP 12, SVP 10, EDU 1")
}

test "the page and its margins fit a phone" {
  tab = open_tab("/")
  tab.resize(375, 800)
  expect not tab.overflows_horizontally(css("html"))
  expect not tab.overflows_horizontally(css(".margins .figures"))
}

test "a printout has the result and lines to sign, and no form" {
  tab = open_tab("/")
  expect tab.is_visible("Add a list") and not tab.is_visible("Checked by")
  tab.set_printing(true)
  expect tab.is_visible("Checked by") and not tab.is_visible("Add a list")
  expect legend(tab) == example_seats
}

test "a printout has the last list's quotients when the lists have their full names" {
  names = [
    "Sozialdemokratische Partei (SP)",
    "Grünliberale Partei Musterwil",
    "Die Mitte Musterwil",
    "Evangelische Volkspartei (EVP)",
    "FDP.Die Liberalen Musterwil",
    "Schweizerische Volkspartei (SVP)",
    "Eidgenössisch-Demokratische Union (EDU)",
  ]
  tab = open_count(9, List.filled_by(7, i => (names[i], 4000 - 310 * i, none)))
  show_on(tab, :paper)
  last = tab.bounding_box(css(".steps th:last-child"))
  expect last.x + last.width <= F64(steps.Medium.paper.width)
}

test "all of a printout is on the paper, however long the names and figures" {
  set_time_limit(120s)
  name = each("P", "Freie Wähler und Gewerbe ".repeat(3), "Unabhängige".repeat(5))
  votes = each(900, 90_000, 999_999_999)

  // Seven contenders are the most that share a table.
  tab = open_count(3, List.filled_by(9, i => {
    ("{name}{i}", votes - 7 * i, if i < 3 { some(0) } else { none })
  }))

  check_fits_on_paper(tab)
}

test "a printout fits when quotients in the billions need five decimals" {
  set_time_limit(120s)
  check_fits_on_paper(open_count(200, [
    ("Nord", 999_999_999, 0), ("Süd", 970_000_100, 0), ("Ost", 999_999_999, 1),
    ("West", 989_700_101, 1), ("Tal", 9_000_000, none), ("Berg", 8_000_000, none),
    ("See", 7_000_000, none), ("Au", 6_000_000, none), ("Ried", 5_000_000, none),
  ]))
}

fn check_fits_on_paper(tab: BrowserTab) {
  for layout in ["Deciding quotients", "Swiss worksheet"] {
    show_on(tab, :desktop)
    tab.click(layout)
    show_on(tab, :paper)
    expect not tab.overflows_horizontally(css("html, .figures"))
  }
}

test "random clicks and typing never break the page" {
  set_time_limit(120s)
  tab = open_count(4, [
    ("Ost", 6, none), ("Nord", 3, 0), ("Süd", 3, 0), ("West", 0, 1), ("Tal", 0, 1),
  ])
  tab.click("Within Alliance B")
  expect tab.is_visible("None of these lists has a vote.")
  tab.click("Swiss worksheet")
  tab.run_random_steps(150)
}

test "an example shows who is elected" {
  tab = open_tab("/")
  for button in ["Examples", "A council with candidates"] { tab.click(button) }
  expect legend(tab) == "SP 2, Grüne 1, Mitte 1, SVP 3"
  expect tab.is_visible("Close: Ladina Caduff leads Reto Berger by 4 votes for SP’s last seat.")
}

test "candidates fit a phone and the paper, however long their names and figures" {
  set_time_limit(120s)
  name = each("Huber", "Unabhängige".repeat(5))
  tab = open_sheet(Sheet {
    seats: "1",
    entries: [list_with(name, [("{name} A", 499_999_999), ("{name} B", 499_999_999)], 1)],
  })

  tab.click("Candidates of list 1")
  for medium in [steps.Medium.phone, :paper] {
    show_on(tab, medium)
    expect not tab.overflows_horizontally(css("html, .slate .figures, .verdict"))
  }
}

test "on a phone, the additional votes line up under the candidates' votes" {
  tab = open_sheet(five_seats())
  show_on(tab, :phone)
  tab.click("Candidates of list 1")
  last = tab.bounding_box("Votes for candidate 4 of list 1")
  additional = tab.bounding_box("Additional votes for list 1")
  expect additional.x == last.x and additional.width == last.width
  expect tab.bounding_box("Name of candidate 4 of list 1").width >= 150.0
}

test "ten lists of forty candidates are counted, and only an open list's fields are drawn" {
  set_time_limit(120s)
  tab = open_sheet(Sheet {
    seats: "40",
    entries: List.filled_by(10, list => {
      list_with("P{list}", List.filled_by(40, at => ("C{list}-{at}", 100 + 10 * at)), list)
    }),
  })

  tab.click("Candidates of list 7")
  expect tab.count(css(".candidate")) == 41 and tab.count(css(".slate tbody tr")) == 400
  tab.type("Votes for candidate 36 of list 7", "458")
  expect rows(tab, ".slate-7")[3..5]
    == ["4 | C6-36 | 460 | elected", "5 | C6-35 | 458 | substitute"]
  expect tab.is_visible("Close: C6-36 leads C6-35 by 2 votes for P6’s last seat.")
}

test "random clicks and typing among candidates never break the page" {
  set_time_limit(120s)
  tab = open_sheet(four_seats())
  for list in [1, 2] { tab.click("Candidates of list {list}") }
  tab.run_random_steps(100)
}
