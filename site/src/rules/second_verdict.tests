import ../steps { five_seats, list_with, list_without, tally_of }
import ./model { SmallSheet, plain_standings }
import ./sheet { Sheet }

fn headline(sheet: Sheet) -> Text? { of(Council(tally_of(sheet)))?.headline }

test "among equal leads or equal candidates, the first entered is named" {
  // The count puts West beside its ally Nord, and so ahead of Ost.
  var sheet = Sheet {
    seats: "4",
    entries: [
      list_without("Nord", 1),
      list_with("Ost", [("Egger", 49), ("Frei", 50), ("Graf", 49), ("Huber", 50)], 0),
      list_with("West", [("Imhof", 80), ("Jost", 60), ("Keller", 59)], 0),
    ],
  }

  for row in [0, 2] { sheet.entries[row].alliance = 0 }
  expect headline(sheet) == "Close: Frei leads Egger by 1 vote for Ost’s last seat."
}

test "a blank on any list leaves out the lead, but not a tie" {
  var sheet = five_seats()
  sheet.entries[2].votes = ""
  expect headline(sheet) is none
  sheet.entries[0].candidates[3].votes = "550"
  expect headline(sheet) == "Tie: 2 candidates await a tie-break."
}

test "a lead is given while only lists without candidates are tied" {
  sheet = Sheet {
    seats: "2",
    entries: [
      list_with("Nord", [("Amstutz", 100), ("Berger", 50)], 0),
      list_without("Ost", 100),
      list_without("West", 100),
    ],
  }

  expect headline(sheet) == "Clear: Amstutz leads Berger by 50 votes for Nord’s last seat."
}

test "the second verdict has the plain count's names, reasons and numbers" (small: SmallSheet) {
  if not small.has_votes() { return }
  var waits = List<Text>(), waiting = 0, leads = List<(Int, Int, Int, Int)>()
  for row in 0..small.lists.size {
    (votes, standings) = (small.candidate_votes(row), plain_standings(small, row))
    var names = List<Text>(), has_equal = false
    for at, standing in standings {
      if standing == "awaits a tie-break" {
        names.push("C{row}{at}")
        if votes.count(other => other == votes[at]) > 1 { has_equal = true }
      }

      for rival in 0..votes.size {
        if standing == "elected" and standings[rival] == "substitute" {
          leads.push((votes[at] - votes[rival], row, at, rival))
        }
      }
    }

    last = names.pop() else continue
    waiting += names.size + 1
    who = if names.is_empty() { last } else { "{names.join(", ")} and {last}" }
    (fewest, most) = small.seat_range(row)
    waits.push(match (has_equal, fewest < most) {
      (true, true) => "{who} wait on both L{row}’s tie and their equal votes."
      (true, false) => "On L{row}, {who} wait because of their equal votes."
      (false, _) => "{who} waits on L{row}’s tie."
    })
  }

  found = of(Council(tally_of(small.sheet())))
  if waiting > 0 {
    verdict = found else panic("there's no verdict")
    expect verdict.headline
      == "Tie: {waiting.with_noun("candidate awaits", "candidates await")} a tie-break."
    expect verdict.details.filter(it => it != tie_advice).sorted() == waits.sorted()
  } else if leads.min() is some((lead, row, holder, rival)) {
    opening = if lead < 7 { "Close" } else { "Clear" }
    expect found?.headline
      == "{opening}: C{row}{holder} leads C{row}{rival} by {lead.with_noun("vote", "votes")} for L{row}’s last seat."
  } else {
    expect found is none
  }
}
