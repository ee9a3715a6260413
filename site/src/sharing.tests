import test_tabs { css, open_tab }
import ./steps {
  copied_link, elected, example_seats, five_seats, legend, link_to, list_without, open_count,
  open_sheet, seats_with_quorum, seats_without_quorum, thirty_seats,
}

with test_tabs

fn link_to_a_count() -> Text {
  copied_link(open_count(3, [("Ost", 600, none), ("Nord", 190, 0), ("Süd & Co", 110, 0)]))
}

test "a link opens the same count in another browser, and only once" {
  tab = open_tab(link_to_a_count(), browser: "phone")
  expect legend(tab) == "Ost 2, Nord 1, Süd & Co 0"
  tab.type("Votes for list 3", "200")
  tab.reload()
  expect legend(tab) == "Ost 2, Nord 0, Süd & Co 1" and not tab.is_visible("Keep mine")
}

test "a link carries the title and the method too" {
  tab = open_count(3, [("Ost", 600, none), ("Nord", 190, none)])
  tab.type("Election", "Our commune")
  tab.type("Method", "Sainte-Laguë")
  other = open_tab(copied_link(tab), browser: "phone")
  expect other.value("Election") == "Our commune" and legend(other) == "Ost 2, Nord 1"
  expect other.texts(css(".totals")) == ["3 seats · 790 votes · Sainte-Laguë"]
}

test "a link doesn't replace one's own figures unasked" {
  link = link_to_a_count()
  tab = open_tab("/", browser: "phone")
  tab.type("Election", "Our commune")
  again = open_tab(link, browser: "phone")
  again.click("Keep mine")
  expect again.value("Election") == "Our commune"
  tab.visit(link)
  tab.click("Replace")
  expect legend(tab) == "Ost 2, Nord 1, Süd & Co 0"
}

test "Escape declines a link, and a reload doesn't ask again" {
  question = "Open the count in this link?"
  theirs = Sheet {
    seats: "30",
    entries: [list_without("Nord", 5000), list_without("Ost", 3600), list_without("Süd", 1000)],
  }

  tab = open_sheet(thirty_seats(""))
  tab.visit(link_to(json.encode(theirs)))
  expect tab.is_visible(question)
  tab.press("escape")
  expect not tab.is_visible(question) and legend(tab) == seats_without_quorum
  tab.reload()
  expect not tab.is_visible(question) and legend(tab) == seats_without_quorum
}

test "a link that was cut short is refused" {
  tab = open_tab(link_to_a_count().first_bytes(60), browser: "phone")
  expect tab.is_visible("That link is damaged, so its count wasn’t opened.")
  expect legend(tab) == example_seats
}

test "a link carries the candidates, and the typed votes that they stand in for" {
  var sheet = five_seats()
  sheet.entries[1].votes = "1999"
  tab = open_sheet(sheet)
  other = open_tab(copied_link(tab), browser: "phone")
  expect elected(other) == elected(tab) and elected(other).has("Dubois")
  other.click("Candidates of list 2")
  expect other.value("Additional votes for list 2") == "150"
  for number in [3, 2, 1] { other.click("Remove candidate {number} of list 2") }
  expect other.value("Votes for list 2") == "1999"
}

const before_candidates = `{"title":"Old","seats":"3","method":"sainte_lague","entries":[{"name":"Ost","votes":"600","color":0},{"name":"Nord","votes":"190","alliance":0,"color":255}]}`

test "a link or a save from before there were candidates opens with its figures" {
  tab = open_tab("/")
  if each(true, false) {
    tab.visit(link_to(before_candidates))
  } else {
    tab.store(
      each(test_tabs.TabStorageArea.unsent, test_tabs.TabStorageArea.local),
      "sheet",
      before_candidates,
    )
    tab.reload()
  }

  expect legend(tab) == "Ost 2, Nord 1" and tab.value("Votes for list 2") == "190"
  expect elected(tab) == ["Clear: it takes an error of 70 votes to change the result."]
}

test "a link carries the quorum" {
  tab = open_sheet(thirty_seats("5"))
  other = open_tab(copied_link(tab), browser: "phone")
  expect other.value("Quorum in %") == "5" and legend(other) == seats_with_quorum
}

const before_quorum = `{"title":"","seats":"30","method":"hagenbach_bischoff","entries":[{"name":"Nord","votes":"5000","color":0,"candidates":[],"additional_votes":""},{"name":"Ost","votes":"3000","color":0,"candidates":[],"additional_votes":""},{"name":"Süd","votes":"1600","color":0,"candidates":[],"additional_votes":""},{"name":"West","votes":"","color":0,"candidates":[{"name":"Huber","votes":"350"}],"additional_votes":"50"}]}`

test "a link or a save from before there was a quorum opens with none" {
  tab = open_sheet(thirty_seats("5"))
  if each(true, false) {
    tab.visit(link_to(before_quorum))
    tab.click("Replace")
  } else {
    tab.store(:unsent, "sheet", before_quorum)
    tab.reload()
  }

  expect tab.value("Quorum in %") == "" and legend(tab) == seats_without_quorum
}
