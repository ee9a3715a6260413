import ../steps { tally_of }
import ./model { SmallElection, seat_range, sure_seats, undecided }
import ./quotient { Method }
import ./sheet { Alliance, Entry, Sheet }

// The lists' names have no digits, so that every number in a verdict is an amount of votes.
const list_names: List<List<Text>> = [
  ["Nord", "Ost", "Süd"],
  ["West", "Tal", "Berg"],
  ["See", "Au", "Ried"],
]

// The letters are out of order, so that one can't be worked out from its alliance's place.
const letters: List<(Alliance, Text)> = [(3, "D"), (0, "A"), (14, "O")]

fn sheet_of(small: SmallElection) -> Sheet {
  var entries = List<Entry>()
  for at, bloc in small.blocs {
    for member, votes in bloc {
      name = list_names[at][member]
      entries.push(Entry { name, votes: "{votes}", alliance: letters[at].0, color: 0 })
    }
  }

  Sheet { seats: "{small.seats}", method: small.method, entries }
}

test "fewer votes than the verdict speaks of can go to the wrong list, and no seat moves" (
  small: SmallElection,
) {
  if not small.has_votes() { return }
  verdict = Verdict(tally_of(sheet_of(small)))
  if verdict.firmness == :tied { return }
  words = "{verdict.headline} {verdict.details.join(" ")}".split(' ').list()
  least = words.filter_map(word => word.to_int()).min() else return

  election = small.election()
  places = election.positions()
  for from in places {
    for to in places {
      moved = min(least - 1, Int(election.votes(from)))
      var other = copy election
      other.blocs[from.bloc][from.member] -= moved
      other.blocs[to.bloc][to.member] += moved
      expect places.all(at => seat_range(other, at) == seat_range(election, at))
    }
  }
}

test "a blank in any row makes a verdict provisional, and leaves a tie as it is" (
  small: SmallElection,
  place: u8,
  alliance: Alliance?,
) {
  if not small.has_votes() { return }
  var sheet = sheet_of(small)
  row = Int(place) % (sheet.entries.size + 1)
  sheet.entries.insert(row, Entry { name: each("", "West"), votes: "0", alliance, color: 0 })
  finished = Verdict(tally_of(sheet))
  expect finished.firmness is :tied | :close | :clear

  sheet.entries[row].votes = each("", " ", "\u{a0}")
  unfinished = Verdict(tally_of(sheet))
  if finished.firmness == :tied {
    expect unfinished == finished
  } else {
    expect unfinished.headline == "Provisional: some votes aren’t entered yet."
    expect unfinished.details == ["Enter 0 where there were no votes."]
  }
}

// The claims share the code's ways of writing names and numbers. What follows shares none of them.
data PlainRound { names: List<Text>, votes: List<Int>, seats: Int, sure: List<Int> }

// The round among the blocs, and then the one within each.
fn plain_rounds(method: Method, seats: Int, blocs: [List<Int>]) -> List<PlainRound> {
  names = List.filled_by(blocs.size, at => {
    if blocs[at].size == 1 { list_names[at][0] } else { "Alliance {letters[at].1}" }
  })

  totals = blocs.map(bloc => bloc.sum())
  shared = sure_seats(method, seats, totals)
  var found: List<PlainRound> = [PlainRound { names, votes: totals, seats, sure: shared }]
  for at, votes in blocs {
    sure = sure_seats(method, shared[at], votes)
    found.push(PlainRound { names: list_names[at], votes, seats: shared[at], sure })
  }

  found
}

fn plain_votes(small: SmallElection) -> List<List<Int>> {
  small.blocs.map(bloc => bloc.map(votes => Int(votes)))
}

table plain_divisors(method: Method) -> Str {
  :hagenbach_bischoff    => "1 2 3 4 5 6"
  :sainte_lague          => "1 3 5 7 9 11"
  :modified_sainte_lague => "1.4 3 5 7 9 11"
}

fn plain_tie(method: Method, round: PlainRound, seats: Int) -> Text? {
  tied = undecided(method, seats, round.votes)
  last = try tied.last()
  others = tied[..tied.size - 1].map(at => round.names[at]).join(", ")
  sure = sure_seats(method, seats, round.votes)
  stake = (seats - sure.sum()).with_noun("seat", "seats")
  divisors = plain_divisors(method).split(' ').list()
  divisions = tied.map(at => "{round.votes[at]} ÷ {divisors[sure[at]]}").join(" = ")
  "{others} and {round.names[last]} tie for {stake}, since {divisions}."
}

test "a tie's alliance, lists, seats and divisions are the plain count's" (small: SmallElection) {
  if not small.has_votes() { return }
  plain = plain_rounds(small.method, small.seats, plain_votes(small))
  var expected = List<Text>(), open = Int(small.seats)
  if plain_tie(small.method, plain[0], small.seats) is some(tie) { expected.push(tie) }
  for at, round in plain[1..] {
    open -= round.sure.sum()
    if plain_tie(small.method, round, round.seats) is some(tie) {
      expected.push("Within {plain[0].names[at]}, {tie}")
    }

    may_gain = undecided(small.method, small.seats, plain[0].votes).has(at)
    if may_gain and plain_tie(small.method, round, round.seats + 1) is some(tie) {
      expected.push("If {plain[0].names[at]} wins its tie-break, {tie}")
    }
  }

  verdict = Verdict(tally_of(sheet_of(small)))
  expect (verdict.firmness == :tied) == (open > 0)
  if open == 0 { return }
  expect verdict.headline == "Tie: {open.with_noun("seat awaits", "seats await")} a tie-break."
  expect verdict.details[..verdict.details.size - 1] == expected
}

test "the headline's error moves the seat that's described, and one vote less doesn't" (
  small: SmallElection,
) {
  if not small.has_votes() { return }
  verdict = Verdict(tally_of(sheet_of(small)))
  if verdict.firmness == :tied or small.election().positions().size == 1 { return }
  [error] = verdict.headline.split(' ').list().filter_map(word => word.to_int())
    else panic("the headline doesn't have one number")

  misplaced = ((error + 1) / 2).with_noun("such vote", "such votes")
  expect verdict.details[2].ends_with(" at least {misplaced}.")

  var matches = 0
  for number, round in plain_rounds(small.method, small.seats, plain_votes(small)) {
    for holder in 0..round.votes.size {
      for rival in 0..round.votes.size {
        (held, other) = (round.names[holder], round.names[rival])
        gain = "With {error} more, {other} would catch up with {held} for a seat."
        loss = "With {error} fewer, {held} would be caught by {other} for a seat."
        if not [gain, loss].has(verdict.details[0]) { continue }
        matches += 1
        (changed, sign) = if verdict.details[0] == gain { (rival, 1) } else { (holder, -1) }
        expect recounted(small, number, changed, sign * error)[holder] < round.sure[holder]
        expect recounted(small, number, changed, sign * (error - 1)) == round.sure
      }
    }
  }

  expect matches == 1
}

// The seats that are sure in one of the plain rounds, once a contender's votes there are changed.
fn recounted(small: SmallElection, round: Int, contender: Int, change: Int) -> List<Int> {
  var blocs = plain_votes(small)
  if round == 0 {
    blocs[contender] = [blocs[contender].sum() + change]
  } else {
    blocs[round - 1][contender] += change
  }

  plain_rounds(small.method, small.seats, blocs)[round].sure
}

fn told(votes: [Int], quorum: Str, allied: [Int] = []) -> List<Text> {
  names = ["Nord", "Ost", "Süd", "West"]
  entries = List.filled_by(votes.size, row => Entry {
    name: names[row],
    votes: "{votes[row]}",
    alliance: if allied.has(row) { some(0) } else { none },
    color: 0,
  })

  verdict = Verdict(tally_of(Sheet { seats: "30", quorum, entries }))
  [verdict.headline, verdict.details[0]]
}

test "the verdict says when it's the quorum that an error would decide" {
  expect told([5000, 2950, 1600, 450], "5") == [
    "Close: an error of 53 votes could change the result.",
    "With 53 more, West would reach the quorum and catch up with Nord for a seat.",
  ]
  expect told([5000, 3000, 1500, 500], "5") == [
    "Close: an error of 1 vote could change the result.",
    "With 1 fewer, West would miss the quorum and have no seat.",
  ]

  // 1’998 of 9’994 is below 20%, and 1’999 of 9’995 is just 20%.
  expect told([5000, 2996, 1600, 404], "20", allied: [2, 3])[1]
    == "With 6 fewer, Alliance A would miss the quorum and have no seat."
}
