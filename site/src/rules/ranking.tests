import ../steps { count_of }
import ./model { SmallElection }

test "the winners come first, then those that tie, and then the rest" (small: SmallElection) {
  if not small.has_votes() { return }
  count = Count(small.election())
  split = count.among
  fates = ranked(count, :among).map(it => it.fate)
  expect fates == fates.sorted_by(it => Int(it))
  expect fates.count(it => it == :won) + split.open == small.seats
  tied = fates.count(it => it == :tied)
  expect if split.open == 0 { tied == 0 } else { tied > split.open }
}

test "each round's ranking is in order, and leaves out nothing above its last line" (
  small: SmallElection,
) {
  count = Count(small.election())
  check_ranking(count, :among)
  for bloc in 0..count.within.size { check_ranking(count, :within(bloc)) }
}

fn check_ranking(count: Count, round: Round) {
  split = count.split(round)
  var all = List<Quotient>()
  for share in split.shares {
    if share.votes > 0 {
      all.append(List.filled_by(12, held => split.method.quotient(share.votes, held)))
    }
  }

  lines = ranked(count, round)
  last = lines.last() else {
    expect all.is_empty()
    return
  }

  expect lines.size == all.count(other => not last.quotient.beats(other))
  expect lines == lines.sorted_by(line => line.rank)
  for line in lines {
    expect line.rank == 1 + all.count(other => other.beats(line.quotient))
    expect line.quotient.votes == split.shares[line.contender].votes
  }
}

test "a runner-up isn't ranked above quotients that are higher, but past the last divisor" {
  count = count_of(200, [[100_000], [100]])

  // The second list's 100 ÷ 1 would be the thousandth.
  expect ranked(count, :among)[199..].map(line => (line.rank, line.contender))
    == [(200, 0), (201, 0)]
}

test "a rank counts every higher quotient, up to the largest council and however lopsided" {
  method = each(quotient.Method.all)
  seats = each(1, 50, 197, 198, 199, 200)
  votes = [100_000, each(0, 100, 260, 499, 500, 1000, 100_000), 90]
  count = count_of(seats, votes.map(own => count.Bloc([own])), method: method)
  for line in ranked(count, :among) {
    var higher = 0
    for held in 0..2 * max_seats {
      divisor = tenths(method, held)
      higher += votes.count(own => own * line.quotient.divisor > line.quotient.votes * divisor)
    }

    expect line.rank == higher + 1
  }
}

// Unlike `Method.divisor`, this goes on past the largest council.
fn tenths(method: quotient.Method, held: Int) -> Int {
  if method == :hagenbach_bischoff { return 10 * (held + 1) }
  if method == :modified_sainte_lague and held == 0 { 14 } else { 10 * (2 * held + 1) }
}
